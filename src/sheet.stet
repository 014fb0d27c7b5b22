// Writes the cells of a long report quickly. Text is stored a word or a vector at a time, which may
// run past the cell's end, and the next cell overwrites the excess.
import ./units { Seconds }

const label_step = 32

// Text that's written often. `start` has its first bytes, which are usually all of them.
pub type Label { start: [u8; label_step], text: Text }

pub fn Label.new(text: Str) -> Label {
  var start = [u8(0); label_step]
  for at, byte in text.bytes.first_items(label_step) { start[at] = byte }
  Label { start, text }
}

// The room that a number's cell needs, with its separator and any excess.
pub const cell_room = 24

// The room that a row needs after its first label: up to six cells, or four and a short label. The
// last of those may begin the next row.
pub const row_room = 6 * cell_room

// Starts a row at `at`, with a label, and returns where that ends. There's then `row_room` to write
// in.
pub inline fn start_row(edit sheet: List<u8>, at: Size, label: Label) -> Size {
  if at + label.text.size + label_step + row_room > sheet.size {
    sheet.grow_by(label.text.size + label_step + row_room + sheet.size / 4, 0)
  }

  sheet[at..at + label_step].copy_from(label.start)
  if label.text.size > label_step { sheet[at..at + label.text.size].copy_from(label.text) }

  at + label.text.size
}

// Like each of the others, this writes at `at`, and returns where the cell ends. The label has to
// be short.
pub inline fn put_label(edit row: [u8], at: Size, label: Label) -> Size {
  require label.text.size <= label_step

  row[at..at + label_step].copy_from(label.start)
  at + label.text.size
}

// Up to seven bytes of text, with their number in the last byte.
type Word = u64

fn word_of(text: Str) -> Word { text.load_le64_padded() | (u64(text.size) << 56) }

inline fn put_word(edit row: [u8], at: Size, word: Word) -> Size {
  row.store_le64(at, word)
  at + Int((word >> 56) & 7)
}

// Each number below 10,000, as it's usually written and then with leading zeros.
const small_numbers: List<Word> = List.filled_by(10_000, n => word_of("{n}"))
const four_digits: List<u32> = List.filled_by(10_000, n => n.zero_pad(4).load_le32(0))

// A point, and the digits of each number below 1,000.
const decimals: List<u32> = List.filled_by(1000, n => ".{n.zero_pad(3)}".load_le32(0))

// Each number of thousandths from -2.048 up to 2.047, with a comma.
const small_thousandths: List<Word> =
  List.filled_by(4096, n => word_of("{Seconds.units(n - 2048)},"))

// Writes a number of any size, with a separator, and returns the number of bytes.
fn put_rare<N: Shown>(edit cell: [u8], number: N, separator: Ascii) -> Size {
  text = "{number}{Char(separator)}"
  cell[..text.size].copy_from(text)
  text.size
}

inline fn put_any<N: Shown>(edit row: [u8], at: Size, number: N, separator: Ascii) -> Size {
  size = put_rare(edit row[at..at + cell_room], number, separator)
  if size > cell_room { panic("it wrote inside the cell") }
  at + size
}

// Writes a number, and then `separator`.
pub inline fn put_number(edit row: [u8], at: Size, number: Int, separator: Ascii) -> Size {
  if 0 <= number < 10_000 {
    end = put_word(edit row, at, small_numbers[number])
    row[end] = separator
    return end + 1
  }

  if not 0 <= number < 100_000_000 { return put_any(edit row, at, number, separator) }

  middle = put_word(edit row, at, small_numbers[u32(number) / 10_000])
  row.store_le64(middle, u64(four_digits[u32(number) % 10_000]) | (u64(separator) << 32))
  middle + 5
}

// Writes a number of thousandths with three decimal places, and then a comma.
pub inline fn put_thousandths(edit row: [u8], at: Size, thousandths: Int) -> Size {
  if not -2048 <= thousandths < 2048 {
    return put_any(edit row, at, Seconds.units(thousandths), ',')
  }

  put_word(edit row, at, small_thousandths[thousandths + 2048])
}

// Writes times. Those that are written together nearly always differ only in their last seven
// digits, so it keeps the others, which stand for `start` milliseconds.
pub type Era { start: Int = -era_length, digits: Word = 0 }

const era_length = 10_000_000

pub fn Era.new() -> Era { Era {} }

// Writes a Time's milliseconds as seconds, and then a comma.
pub inline fn Era.put_time(edit self, edit row: [u8], at: Size, time: Int) -> Size {
  offset = time -% @start
  if not 0 <= offset < era_length {
    self = Era.of(time)
    return put_any(edit row, at, Seconds.units(time), ',')
  }

  (seconds, rest) = (u32(offset) / 1000, u32(offset) % 1000)
  middle = put_word(edit row, at, @digits)
  row.store_le32(middle, four_digits[seconds])
  row.store_le64(middle + 4, u64(decimals[rest]) | (u64(',') << 32))
  middle + "0000.000,".size
}

// The first era has no digits of its own, and its times mustn't have leading zeros, so it's never
// kept.
fn Era.of(time: Int) -> Era {
  if time < era_length { return Era {} }
  Era { start: time - time % era_length, digits: word_of("{time / era_length}") }
}
