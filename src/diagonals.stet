// Fills the alignment table along its diagonals. A cell depends only on the three diagonals before
// its own, so a vector computes eight cells at once.
//
// A lane has 32 bits, and a long recording's positions and total costs don't fit in that. They're
// meant to wrap here. Only their differences are used, and the ones that count are small: two
// shadows that can pair are within reach of each other, and neighboring cells differ by a few
// moves.
import ./band { Band }
import ./pairing {
  Move, Shadow, gap_divisor, gap_error_limit, length_weight, merge_or_split_cost, offset_divisor,
  offset_limit, unmatched_cost,
}

const lanes = 8

// A move goes back at most this many rows or columns.
const margin = 2

// Totals start just short of wrapping, so that small tests meet the same wraps as long recordings.
const starting_total: u32 = 0xffff_f800

// `moves` has, for each cell of the band, the position in Move.all of the last move on a
// cheapest path to it. `low_cost_bits` is the low 32 bits of the whole alignment's cost.
pub data Filled { moves: List<u8>, low_cost_bits: u32 }

// Returns the last move on a cheapest path to a cell of the band, and a number of times that the
// path makes it in a row.
pub fn Filled.last_moves(self, band: Band, row: Size, column: Size) -> (Move, Size) {
  move = Move.all[Int(@moves[band.cell(row, column)])]
  var count: Size = 1
  while move is :pair
      and count < min(row, column)
      and @moves[band.cell(row - count, column - count)] == Int(move) {
    count += 1
  }

  (move, count)
}

// One sensor's shadows, with a list for each measure so that a vector can load it.
type Measures { positions: List<u32>, lengths: List<u32>, gaps: List<u32> }
  where lengths.size == positions.size and gaps.size == positions.size

// One shadow in one lane.
type Lane { position: u32, length: u32, gap: u32 }

// Makes lists of `size` items, with shadow i at `place(i)` and zeros elsewhere.
fn Measures.new(shadows: [Shadow], size: Size, place: fn(Int) -> Int) -> Measures {
  var positions = List.filled(size, u32(0)), lengths = positions, gaps = positions
  for i, shadow in shadows {
    at = place(i)
    (positions[at], lengths[at], gaps[at]) =
      (u32.wrap(shadow.position), u32(shadow.length), u32(shadow.gap))
  }

  Measures { positions, lengths, gaps }
}

inline fn Measures.lane(self, at: Size) -> Lane {
  require at < @positions.size

  Lane { position: @positions[at], length: @lengths[at], gap: @gaps[at] }
}

inline fn distance(a: u32, b: u32) -> u32 { u32.wrap(max(i32.wrap(a -% b), i32.wrap(b -% a))) }

inline fn offset_cost(a: u32, b: u32) -> u32 { min(distance(a, b), offset_limit) / offset_divisor }

inline fn front_cost(a: Lane, b: Lane) -> u32 {
  (min(distance(a.gap, b.gap), gap_error_limit) / gap_divisor)
    +% offset_cost(a.position, b.position)
}

inline fn pair_cost(a: Lane, b: Lane) -> u32 {
  (distance(a.length, b.length) *% length_weight) +% front_cost(a, b)
}

// The cost of a merge or a split, in which `first` and `second` are seen elsewhere as `whole`.
inline fn joined_cost(first: Lane, second: Lane, whole: Lane) -> u32 {
  (distance(first.length +% second.length, whole.length) *% length_weight)
    +% front_cost(first, whole)
    +% offset_cost(second.position +% second.length, whole.position +% whole.length)
    +% merge_or_split_cost
}

// The cheapest way into a cell that has been found so far.
type Choice { total: u32, move: u32 }

inline fn Choice.new(total: u32, move: Move) -> Choice { Choice { total, move: u32(Int(move)) } }

inline fn Choice.or_cheaper(self, is_possible: Bool, other: Choice) -> Choice {
  is_better = is_possible & (i32.wrap(other.total -% @total) < 0)
  Choice {
    total: if is_better { other.total } else { @total },
    move: if is_better { other.move } else { @move },
  }
}

pub simd fn fill(departures: [Shadow], arrivals: [Shadow], band: Band) -> Filled {
  // Along a diagonal the rows go up as the columns go down, so the arrivals are stored in reverse.
  // All the lists have room for a vector to run past either end.
  size = margin + departures.size + lanes
  upstream = Measures.new(departures, size, i => margin + i)
  downstream = Measures.new(arrivals, margin + arrivals.size + lanes, j => arrivals.size - 1 - j)
  var firsts = List.filled(size, i32(0)), ends = copy firsts
  for i, partners in band.partners {
    (firsts[margin + i], ends[margin + i]) = (i32(partners.first), i32(partners.end))
  }

  // The totals of the latest four diagonals, with row i at `margin + i`.
  var current = List.filled(size, starting_total), back1 = copy current, back2 = copy current
  var back3 = copy current
  var last_moves = List.filled(band.cell_count + lanes, u8(0))
  for sum in 1..band.diagonals.size {
    swap(edit back3, edit back2)
    swap(edit back2, edit back1)
    swap(edit back1, edit current)
    diagonal = band.diagonals[sum]
    previous = band.diagonals[sum - 1]

    // Lanes past the diagonal's end compute nonsense. No possible move reads their totals, and the
    // next diagonal overwrites their moves.
    for row in Int(diagonal.first_row)..=Int(diagonal.last_row) by lanes {
      column = sum - row
      reversed = arrivals.size - column
      span = margin + lanes
      totals1 = back1[row..row + span]
      totals2 = back2[row..row + span]
      totals3 = back3[row..row + span]
      first = firsts[row..row + span]
      end = ends[row..row + span]
      if reversed < 0
          or row + span > upstream.positions.size
          or reversed + span > downstream.positions.size {
        panic("the band is inside the table")
      }

      var totals = [u32(0); lanes], moves = [u32(0); lanes]
      for k in 0..lanes {
        departure = upstream.lane(row + k + 1)
        earlier_departure = upstream.lane(row + k)
        arrival = downstream.lane(reversed + k)
        earlier_arrival = downstream.lane(reversed + k + 1)

        i = i32.wrap(row) +% i32.wrap(k)
        j = i32.wrap(column - 1) -% i32.wrap(k)
        can_vanish = i > i32.wrap(previous.first_row)
        can_appear = i <= i32.wrap(previous.last_row)
        can_pair = (first[k + 1] <= j) & (j < end[k + 1])
        can_merge = can_pair & (j < end[k])
        can_split = can_pair & (first[k + 1] < j)

        vanish = Choice.new(totals1[k + 1] +% unmatched_cost, :vanish)
        appear = Choice.new(totals1[k + 2] +% unmatched_cost, :appear)
        pair = Choice.new(totals2[k + 1] +% pair_cost(departure, arrival), :pair)
        merge = Choice.new(totals3[k] +% joined_cost(earlier_departure, departure, arrival), :merge)
        split =
          Choice.new(totals3[k + 1] +% joined_cost(earlier_arrival, arrival, departure), :split)

        // The band has no breaks, so a cell can always be reached by one of the unmatched moves.
        best = (if can_vanish { vanish } else { appear })
          .or_cheaper(can_appear, appear)
          .or_cheaper(can_pair, pair)
          .or_cheaper(can_merge, merge)
          .or_cheaper(can_split, split)
        (totals[k], moves[k]) = (best.total, best.move)
      }

      current[margin + row..margin + row + lanes].copy_from(totals)
      cell = diagonal.first_cell + (row - diagonal.first_row)
      edit cells = last_moves[cell..cell + lanes]
      for k in 0..lanes { cells[k] = u8.wrap(moves[k]) }
    }
  }

  Filled { moves: last_moves, low_cost_bits: current[margin + departures.size] -% starting_total }
}
