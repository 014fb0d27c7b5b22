// Writes the cells of a long report quickly. Text is stored a word or a vector at a time, which may
// run past the cell's end, and the next cell overwrites the excess.
import hint
import ./units { Seconds }

const label_step = 32

// Text that's written often. `padded` is a multiple of `label_step` long.
pub type Label { padded: List<u8>, pub readonly size: Size } where padded.size >= label_step

pub fn Label.new(text: Str) -> Label {
  var padded = copy text.bytes
  padded.grow_to(max(text.size, 1).round_up(label_step), 0)
  Label { padded, size: text.size }
}

// The room that a row needs besides its labels' text: four numbers, or a number and two times, with
// their separators and the excess.
pub const row_room = 160

// Makes sure that there's room for `size` more bytes from `at` on.
pub inline fn make_room(edit sheet: List<u8>, at: Size, size: Size) {
  if at + size > sheet.size {
    hint.cold_path()
    sheet.grow_to(at + size + sheet.size / 4, 0)
  }
}

// Like each of the others, this writes at `at`, and returns where the cell ends.
pub inline fn put_label(edit sheet: [u8], at: Size, label: Label) -> Size {
  sheet[at..at + label_step].copy_from(label.padded[..label_step])
  if label.size > label_step {
    hint.cold_path()
    sheet[at..at + label.size].copy_from(label.padded[..label.size])
  }

  at + label.size
}

// The digits of each number below 10,000, with leading zeros.
const four_digits: List<u32> = List.filled_by(10_000, n => n.zero_pad(4).load_le32(0))

// A point, and the digits of each number below 1,000.
const decimals: List<u32> = List.filled_by(1000, n => ".{n.zero_pad(3)}".load_le32(0))

// Writes any text, a byte at a time.
fn put_rare(edit sheet: [u8], at: Size, text: Str) -> Size {
  hint.no_inline()
  sheet[at..at + text.size].copy_from(text)
  at + text.size
}

// Writes a number that isn't negative, and then `separator`.
pub inline fn put_number(edit sheet: [u8], at: Size, number: Int, separator: Ascii) -> Size {
  if not 0 <= number < 100_000_000 {
    hint.cold_path()
    return put_rare(edit sheet, at, "{number}{Char(separator)}")
  }

  (high, low) = (u32(number) / 10_000, u32(number) % 10_000)
  digits = u64(four_digits[high]) | (u64(four_digits[low]) << 32)

  // The low half of a digit's byte is its value. The last digit is written even if it's a zero.
  zeros = ((digits & 0x0f0f_0f0f_0f0f_0f0f) | (1 << 56)).trailing_zeros() / 8 % 8
  edit cell = sheet[at..at + 9]
  cell.store_le64(0, digits >> (8 * zeros))
  cell[8 - zeros] = separator
  at + 9 - zeros
}

// Writes a number of thousandths with three decimal places, and then a comma. It's quick below 10.
pub inline fn put_thousandths(edit sheet: [u8], at: Size, thousandths: Int) -> Size {
  if not -10_000 < thousandths < 10_000 {
    hint.cold_path()
    return put_rare(edit sheet, at, "{Seconds.units(thousandths)},")
  }

  size = u32(max(thousandths, -thousandths))
  sign = Int(thousandths < 0)
  edit cell = sheet[at..at + 9]
  cell[0] = '-'
  cell.store_le64(
    sign,
    u64('0' + size / 1000) | (u64(decimals[size % 1000]) << 8) | (u64(',') << 40),
  )
  at + sign + "0.000,".size
}

// Writes times. Those that are written together nearly always differ only in their last seven
// digits, so it keeps the others, which stand for `start` milliseconds.
pub type Era { start: Int = -era_length, digits: u64 = 0, size: Int where 0 <= it <= 8 = 0 }

const era_length = 10_000_000

pub fn Era.new() -> Era { Era {} }

// Writes a Time's milliseconds as seconds, and then a comma.
pub inline fn Era.put_time(edit self, edit sheet: [u8], at: Size, time: Int) -> Size {
  offset = time -% @start
  if not 0 <= offset < era_length {
    hint.cold_path()
    self = Era.of(time)
    return put_rare(edit sheet, at, "{Seconds.units(time)},")
  }

  (seconds, rest) = (u32(offset) / 1000, u32(offset) % 1000)
  edit cell = sheet[at..at + 17]
  cell.store_le64(0, @digits)
  cell.store_le64(@size, u64(four_digits[seconds]) | (u64(decimals[rest]) << 32))
  cell[@size + 8] = ','
  at + @size + 9
}

// The first era has no digits of its own, and its times mustn't have leading zeros, so it's never
// kept.
fn Era.of(time: Int) -> Era {
  hint.no_inline()
  if time < era_length { return Era {} }

  digits = "{time / era_length}"
  Era { start: time - time % era_length, digits: digits.load_le64_padded(), size: digits.size }
}
