// Reads CSV rows of one simple shape with vectors: a sensor's name and two numbers, with no quotes,
// signs or spaces. It refuses nothing, and leaves any other line to a real CSV reader.
import hint
import masks { bitmask_x64, clear_first_set_bit, first_set_bit }

// Vectors load past both ends of a row, so the text needs this many spare bytes on either side.
pub const margin = 64

// A cell is loaded as the two words that end where it does, so it can be at most this long.
const cell_bytes = 16

const lanes = 8
const batch_rows = 128

const each_byte: u64 = 0x0101_0101_0101_0101

// A cell's two words, with zeros in place of the bytes that come before it.
type Cell { front: u64, back: u64 }

// Keeps a word's last `count` bytes.
inline fn last_bytes(word: u64, count: Int) -> u64 {
  if count >= 8 { word } else { word & ~(u64.max_value() >> (8 * (max(count, 0) & 7))) }
}

// `zero` is the byte that becomes 0, and the others change by the same bits.
inline fn Cell.new(front: u64, back: u64, size: Int, zero: u8) -> Cell {
  Cell {
    front: last_bytes(front ^ (each_byte *% u64(zero)), size -% 8),
    back: last_bytes(back ^ (each_byte *% u64(zero)), size),
  }
}

// No name that's scanned has a comma, so the zeros in its key can't be mistaken for part of it.
inline fn name_key(front: u64, back: u64, size: Int) -> Cell { Cell.new(front, back, size, ',') }

inline fn Cell.hash(self) -> u64 {
  (((@front *% 0x9e37_79b9_7f4a_7c15) +% @back) *% 0xd6e8_feb8_6659_fd93) >> 32
}

// A hash table of the sensors' places in the line, by name.
pub type Names { slots: List<Slot> } where slots.size.is_power_of_two()

type Slot { key: Cell, place: Int }

const empty_slot = Slot { key: Cell { front: u64.max_value(), back: u64.max_value() }, place: -1 }

// Leaves out the names that a simple row can't spell.
pub fn Names.new(names: [Text]) -> Names {
  // The table is sparse, since a collision costs a mispredicted branch on many rows.
  var slots = List.filled(1 << max(12, (4 * names.size).bit_width()), empty_slot)
  for place, name in names {
    if name.size > cell_bytes or name.has(',') or name.has('"') { continue }
    padded = concat([" ".repeat(cell_bytes - name.size), name])
    key = name_key(padded.load_le64(0), padded.load_le64(8), name.size)
    var at = Int(key.hash()) % slots.size
    while slots[at].place >= 0 { at = (at + 1) % slots.size }
    slots[at] = Slot { key, place }
  }

  Names { slots }
}

// Returns -1 if there's no such name.
inline fn Names.place_of(self, key: Cell, hash: u32) -> Int {
  var at = Int(hash) & (@slots.size - 1)
  while @slots[at].key != key and @slots[at].place >= 0 {
    hint.cold_path()
    at = (at + 1) & (@slots.size - 1)
  }

  @slots[at].place
}

// Turns eight digits into two numbers of four, with the first in the low half.
inline fn digits_in_fours(digits: u64) -> u64 {
  pairs = ((digits *% ((10 << 8) + 1)) >> 8) & 0x00ff_00ff_00ff_00ff
  ((pairs *% ((100 << 16) + 1)) >> 16) & 0x0000_ffff_0000_ffff
}

inline fn join_fours(fours: u64, scale: u64) -> u64 { ((fours *% ((scale << 32) + 1)) >> 32) }

// Returns a number in thousandths, or -1 unless it's digits with up to three decimal places.
inline fn thousandths(front_word: u64, back_word: u64, size: Int) -> Int {
  cell = Cell.new(front_word, back_word, size, '0')
  point = u64('.' ^ '0')

  // The cell is moved up to make room for the rest of ".000", and its point becomes a 0.
  missing: u64 = if (cell.back & (0xff << 32)) == point << 32 {
    0
  } else if (cell.back & (0xff << 40)) == point << 40 {
    1
  } else if (cell.back & (0xff << 48)) == point << 48 {
    2
  } else {
    4
  }

  shift = Int((missing <<% 3) & 63)
  front = (cell.front >> shift) | ((cell.back <<% 1) <<% (63 - shift))
  back = (cell.back >> shift) ^ (if missing == 4 { 0 } else { point << 32 })

  above_nine = each_byte * (0x80 - 10)
  non_digits = (front | (front +% above_nine) | back | (back +% above_nine)) & (each_byte * 0x80)
  full_size = size +% Int.wrap(missing)
  value = (join_fours(digits_in_fours(front), 10_000) *% 10_000_000)
    +% join_fours(digits_in_fours(back), 1000)
  if (non_digits == 0) & ("0.000".size <= full_size) & (full_size <= cell_bytes) {
    Int.wrap(value)
  } else {
    -1
  }
}

// One cell of each row, as the bytes that end with it. Sizes are found by subtracting `ends`.
type Column {
  bytes: [u8; batch_rows * cell_bytes] = [0; batch_rows * cell_bytes],
  ends: [u8; batch_rows] = [0; batch_rows],
}

type RowNumber = Int where 0 <= it < batch_rows

inline fn Column.set(edit self, row: RowNumber, padded_line: [u8], end: Int) {
  require padded_line.size == cell_bytes + 64, 0 <= end <= 64

  @bytes[row * cell_bytes..(row + 1) * cell_bytes].copy_from(padded_line[end..end + cell_bytes])
  @ends[row] = u8(end)
}

inline fn Column.front(self, row: RowNumber) -> u64 { @bytes.load_le64(row * cell_bytes) }

inline fn Column.back(self, row: RowNumber) -> u64 { @bytes.load_le64(row * cell_bytes + 8) }

// Each stage of scanning runs over a whole batch of rows, which is small enough to stay in cache.
// Row r is at `starts[r]..starts[r + 1]`, and has a negative number unless its shape is simple.
type Batch {
  starts: [u32; batch_rows + 72] = [0; batch_rows + 72],
  name_cells: Column = Column {},
  first_cells: Column = Column {},
  second_cells: Column = Column {},
  key_fronts: [u64; batch_rows] = [0; batch_rows],
  key_backs: [u64; batch_rows] = [0; batch_rows],
  hashes: [u32; batch_rows] = [0; batch_rows],
  firsts: [Int; batch_rows] = [0; batch_rows],
  seconds: [Int; batch_rows] = [0; batch_rows],
}

// Scans the first lines of `text[start..end]`, and returns how many.
simd fn Batch.scan(edit self, text: [u8], start: Size, end: Size) -> Size {
  claim result <= batch_rows

  count = @find_lines(text, start, end)
  for row in 0..count { @cut_line(row, text) }
  for row in 0..batch_rows by lanes { @convert(row) }
  count
}

inline fn Batch.find_lines(edit self, text: [u8], start: Size, end: Size) -> Size {
  claim result <= batch_rows

  var count: Size = 0, at = start
  @starts[0] = u32(start)
  while count < batch_rows and at < end {
    block = text[at..at + 64]
    var newlines = bitmask_x64(k => block[k] == '\n')
    found = newlines.count_ones()
    next = u32.wrap(at + 1)

    // A block seldom has more than three, and storing that many every time saves a branch.
    for k in 0..3 {
      @starts[count + 1 + k] = next +% u32(first_set_bit(newlines))
      newlines = clear_first_set_bit(newlines)
    }

    for k in 3..found {
      @starts[count + 1 + k] = next +% u32(first_set_bit(newlines))
      newlines = clear_first_set_bit(newlines)
    }

    count += found
    at += 64
  }

  count = min(count, batch_rows)
  while @starts[count] > end { count -= 1 }
  count
}

// Too many commas leave one in a number, and too few give a cell a size below one.
inline fn Batch.cut_line(edit self, row: RowNumber, text: [u8]) {
  start = Int(@starts[row])
  padded = text[start - cell_bytes..start + 64]
  commas = bitmask_x64(k => padded[cell_bytes + k] == ',')
  newline = Int(min(@starts[row + 1] -% @starts[row] -% 1, 64))
  @name_cells.set(row, padded, first_set_bit(commas))
  @first_cells.set(row, padded, first_set_bit(clear_first_set_bit(commas)))
  @second_cells.set(row, padded, max(newline - Int(padded[cell_bytes + newline - 1] == '\r'), 0))
}

inline fn Batch.convert(edit self, first_row: Size) {
  require first_row + lanes <= batch_rows

  var firsts = [0; lanes], seconds = [0; lanes], fronts = [u64(0); lanes], backs = [u64(0); lanes]
  var hashes = [u64(0); lanes]
  for k in 0..lanes {
    row = first_row + k
    name_end = Int(@name_cells.ends[row])
    first_end = Int(@first_cells.ends[row])
    second_end = Int(@second_cells.ends[row])
    key = name_key(@name_cells.front(row), @name_cells.back(row), name_end)
    first = thousandths(@first_cells.front(row), @first_cells.back(row), first_end - name_end - 1)
    second =
      thousandths(@second_cells.front(row), @second_cells.back(row), second_end - first_end - 1)
    firsts[k] = if name_end <= cell_bytes { first } else { -1 }
    seconds[k] = second
    (fronts[k], backs[k], hashes[k]) = (key.front, key.back, key.hash())
  }

  for k in 0..lanes {
    row = first_row + k
    (@firsts[row], @seconds[row]) = (firsts[k], seconds[k])
    (@key_fronts[row], @key_backs[row], @hashes[row]) = (fronts[k], backs[k], u32.wrap(hashes[k]))
  }
}

// A sensor's place, and two numbers in thousandths.
pub data Row { place: Int, first: Int, second: Int }

// Passes each line of `text[start..end]` to `handle`, with its number, counting from `first_line`.
// Returns the next line's number. The last line has to end with a newline. One that isn't simple
// goes through `read_other`, which returns none to skip it.
pub inline fn scan_rows<E>(
  text: [u8],
  start: Size,
  end: Size,
  first_line: Size,
  names: Names,
  read_other: fn([u8]) -> Row? fails E,
  handle: fn(Row, Size) fails E,
) -> Size {
  require margin <= start <= end <= text.size - margin

  var batch = Batch {}, at = start, line = first_line
  while at < end {
    count = batch.scan(text, at, end)
    if count == 0 { panic("the text ends with a newline") }
    for r in 0..count {
      key = Cell { front: batch.key_fronts[r], back: batch.key_backs[r] }
      var row = Row {
        place: names.place_of(key, batch.hashes[r]),
        first: batch.firsts[r],
        second: batch.seconds[r],
      }

      if (row.place | row.first | row.second) < 0 {
        hint.cold_path()
        row = read_other(text[batch.starts[r]..batch.starts[r + 1]]) else continue
      }

      handle(row, line + r)
    }

    at = batch.starts[count]
    line += count
  }

  line
}
