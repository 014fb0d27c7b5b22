// Reads CSV rows of one simple shape with vectors: a sensor's name and two numbers, with no quotes,
// signs or spaces. It refuses nothing, and leaves any other line to a real CSV reader.
import masks { bitmask_x64, clear_first_set_bit, first_set_bit }
import ./sensor_names { Key, Names, max_name_bytes }

// Vectors load past both ends of a row, so the text needs this many spare bytes on either side.
pub const margin = 96

const lanes = 8
const batch_rows = 128

type RowNumber = Int where 0 <= it < batch_rows

// A number is loaded as 16 bytes that are laid out like this, so its point has a fixed place.
const template = "000000000000.000"
const max_whole_digits = 12

type WholeDigits = Int where 1 <= it <= max_whole_digits

// Sixteen bytes of one cell from each row, and where that cell ends in its line.
type Column {
  bytes: [u8; batch_rows * 16] = [0; batch_rows * 16],
  ends: [Int; batch_rows] = [0; batch_rows],
}

inline fn Column.set(edit self, row: RowNumber, bytes: [u8], end: Int) {
  require bytes.size >= 16

  @bytes[row * 16..(row + 1) * 16].copy_from(bytes[..16])
  @ends[row] = end
}

inline fn Column.front(self, row: RowNumber) -> u64 { @bytes.load_le64(row * 16) }

inline fn Column.back(self, row: RowNumber) -> u64 { @bytes.load_le64(row * 16 + 8) }

// Turns the eight digits of each word into two numbers of four, with the first in the low half.
// Each multiplication adds a lane's low half, scaled, to its high half.
inline fn in_fours(words: [u64; lanes]) -> [u64; lanes] {
  var digits = [u8(0); 8 * lanes], pairs = [u8(0); 8 * lanes], fours = [u8(0); 8 * lanes]
  for k in 0..lanes { digits.store_le64(8 * k, words[k]) }
  for k in 0..4 * lanes {
    pairs.store_le16(2 * k, (digits.load_le16(2 * k) *% ((10 << 8) + 1)) >> 8)
  }

  for k in 0..2 * lanes {
    fours.store_le32(4 * k, (pairs.load_le32(4 * k) *% ((100 << 16) + 1)) >> 16)
  }

  var out = [u64(0); lanes]
  for k in 0..lanes { out[k] = fours.load_le64(8 * k) }
  out
}

inline fn join_fours(fours: u64, scale: u64) -> u64 {
  ((fours & 0xffff_ffff) *% scale) +% (fours >> 32)
}

// Reads a vector of the column's numbers in thousandths. Gives -1 for any that isn't `whole_digits`
// digits, with up to three decimal places. `before` is the column to the left.
inline fn Column.numbers(
  self,
  before: Column,
  first_row: Size,
  whole_digits: WholeDigits,
) -> [Int; lanes] {
  require first_row + lanes <= batch_rows

  unused_bits = 8 * (max_whole_digits - whole_digits)
  front_mask = if unused_bits < 64 { u64.max_value() <<% unused_bits } else { 0 }
  back_mask = u64.max_value() <<% max(unused_bits - 64, 0)

  // Taking away the template leaves each digit's value, and a zero for the point.
  var fronts = [u64(0); lanes], backs = [u64(0); lanes], rests = [u64(0); lanes]
  for k in 0..lanes {
    row = first_row + k
    rests[k] = u64.wrap(@ends[row] -% before.ends[row] -% (whole_digits + 1))
    rest_mask = u64.max_value() >> Int((32 -% (rests[k] <<% 3)) & 63)
    fronts[k] = (@front(row) ^ template.load_le64(0)) & front_mask
    backs[k] = (@back(row) ^ template.load_le64(8)) & back_mask & rest_mask
  }

  high = in_fours(fronts)
  low = in_fours(backs)
  var numbers = [0; lanes]
  for k in 0..lanes {
    // These sums set the top bit of a digit that's above 9, or of a point that's above 0.
    front_faults = fronts[k] | (fronts[k] +% 0x7676_7676_7676_7676)
    back_faults = backs[k] | (backs[k] +% 0x7676_767f_7676_7676)
    is_simple = (((front_faults | back_faults) & 0x8080_8080_8080_8080) == 0)
      & (rests[k] <= u64(".000".size))
      & (rests[k] != u64(".".size))
    number = ((join_fours(high[k], 10_000) & 0xffff_ffff) *% 10_000_000) +% join_fours(low[k], 1000)
    numbers[k] = if is_simple { Int.wrap(number) } else { -1 }
  }

  numbers
}

// Each stage of scanning runs over a whole batch of rows, which is small enough to stay in cache.
// Row r is at `starts[r]..starts[r + 1]`, and has a negative number unless its shape is simple.
type Batch {
  starts: [u32; batch_rows + 72] = [0; batch_rows + 72],
  name_cells: Column = Column {},
  first_cells: Column = Column {},
  second_cells: Column = Column {},
  key_fronts: [u64; batch_rows] = [0; batch_rows],
  key_backs: [u64; batch_rows] = [0; batch_rows],
  hashes: [u32; batch_rows] = [0; batch_rows],
  firsts: [Int; batch_rows] = [0; batch_rows],
  seconds: [Int; batch_rows] = [0; batch_rows],
}

// Scans the first lines of `text[start..end]`, and returns how many.
simd fn Batch.scan(edit self, text: [u8], start: Size, end: Size) -> Size {
  claim result <= batch_rows

  count = @find_lines(text, start, end)
  first_cell = after_comma(text[start..@starts[1]])
  first_digits = count_whole_digits(first_cell)
  second_digits = count_whole_digits(after_comma(first_cell))
  for row in 0..count { @cut_line(row, text, first_digits, second_digits) }
  for row in 0..count by lanes { @convert(row, first_digits, second_digits) }
  count
}

inline fn after_comma(text: [u8]) -> [u8] { text.cut(',').1 else text }

// A column's numbers seldom change their width, so the whole batch is taken to have its first
// row's.
inline fn count_whole_digits(text: [u8]) -> WholeDigits {
  text.skip(0, digit_bytes).clamp(1, max_whole_digits)
}

const digit_bytes = ascii_set("0123456789")

inline fn Batch.find_lines(edit self, text: [u8], start: Size, end: Size) -> Size {
  claim result <= batch_rows

  var count: Size = 0, at = start
  @starts[0] = u32(start)
  while count < batch_rows and at < end {
    block = text[at..at + 64]
    var newlines = bitmask_x64(k => block[k] == '\n')
    found = newlines.count_ones()
    next = u32.wrap(at + 1)

    // A block seldom has more than three, and storing that many every time saves a branch.
    for k in 0..3 {
      @starts[count + 1 + k] = next +% u32(first_set_bit(newlines))
      newlines = clear_first_set_bit(newlines)
    }

    for k in 3..found {
      @starts[count + 1 + k] = next +% u32(first_set_bit(newlines))
      newlines = clear_first_set_bit(newlines)
    }

    count += found
    at += 64
  }

  count = min(count, batch_rows)
  while @starts[count] > end { count -= 1 }
  count
}

// Too many commas leave one in a number, and too few give a cell a size below one.
inline fn Batch.cut_line(
  edit self,
  row: RowNumber,
  text: [u8],
  first_digits: WholeDigits,
  second_digits: WholeDigits,
) {
  // A number's 16 bytes begin this far before the comma that precedes it, less its whole digits.
  lead = max_whole_digits - 1
  start = Int(@starts[row])
  padded = text[start - lead..start + margin - lead]
  commas = bitmask_x64(k => padded[lead + k] == ',')
  first_comma = first_set_bit(commas)
  second_comma = first_set_bit(clear_first_set_bit(commas))
  newline = Int(@starts[row + 1]) - start - 1
  @name_cells.set(row, padded[lead..], first_comma)
  @first_cells.set(row, padded[first_comma + first_digits..], second_comma)
  @second_cells.set(
    row,
    padded[second_comma + second_digits..],
    newline - Int(padded[lead - 1 + (newline & 63)] == '\r'),
  )
}

inline fn Batch.convert(
  edit self,
  first_row: Size,
  first_digits: WholeDigits,
  second_digits: WholeDigits,
) {
  require first_row + lanes <= batch_rows

  var firsts = @first_cells.numbers(@name_cells, first_row, first_digits)
  seconds = @second_cells.numbers(@first_cells, first_row, second_digits)
  var fronts = [u64(0); lanes], backs = [u64(0); lanes], hashes = [u32(0); lanes]
  for k in 0..lanes {
    row = first_row + k
    size = @name_cells.ends[row]
    key = Key.new(@name_cells.front(row), @name_cells.back(row), size)
    (fronts[k], backs[k], hashes[k]) = (key.front, key.back, key.hash())
    firsts[k] = if size <= max_name_bytes { firsts[k] } else { -1 }
  }

  @firsts[first_row..first_row + lanes].copy_from(firsts)
  @seconds[first_row..first_row + lanes].copy_from(seconds)
  @key_fronts[first_row..first_row + lanes].copy_from(fronts)
  @key_backs[first_row..first_row + lanes].copy_from(backs)
  @hashes[first_row..first_row + lanes].copy_from(hashes)
}

// A sensor's place, and two numbers in thousandths.
pub data Row { place: Int, first: Int, second: Int }

// Passes each line of `text[start..end]` to `handle`, with its number, counting from `first_line`.
// Returns the next line's number. The last line has to end with a newline. One that isn't simple
// goes through `read_other`, which returns none to skip it.
pub inline fn scan_rows<E>(
  text: [u8],
  start: Size,
  end: Size,
  first_line: Size,
  names: Names,
  read_other: fn([u8]) -> Row? fails E,
  handle: fn(Row, Size) fails E,
) -> Size {
  require margin <= start <= end <= text.size - margin, start == end or text[end - 1] == '\n'

  var batch = Batch {}, at = start, line = first_line
  while at < end {
    count = batch.scan(text, at, end)
    for r in 0..count {
      key = Key { front: batch.key_fronts[r], back: batch.key_backs[r] }
      var row = Row {
        place: names.place_of(key, batch.hashes[r]),
        first: batch.firsts[r],
        second: batch.seconds[r],
      }

      if (row.place | row.first | row.second) < 0 {
        row = read_other(text[batch.starts[r]..batch.starts[r + 1]]) else continue
      }

      handle(row, line + r)
    }

    at = batch.starts[count]
    line += count
  }

  line
}
