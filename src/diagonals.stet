// Fills the alignment table along its diagonals. A cell depends only on the three diagonals before
// its own, so a vector computes eight cells at once.
//
// A lane has 32 bits, and a long recording's positions and total costs don't fit in that. They're
// meant to wrap here. Only their differences are used, and the ones that count are small: two
// shadows that can pair are within reach of each other, and neighboring cells differ by a few
// moves.
part proofs/diagonals

import ./band { Band, Diagonal, band_loses_nothing, is_in_band }
import ./cheapest { PlainTable, joined_cost, match_cost, neighbors_are_close, table_of }
import ./pairing {
  Move, PlainShadow, Shadow, gap_divisor, gap_error_limit, length_weight, merge_or_split_cost,
  offset_divisor, offset_limit, unmatched_cost,
}

const lanes = 8

// A move goes back at most this many rows or columns.
const margin = 2

// Totals start just short of wrapping, so that small tests meet the same wraps as long recordings.
const starting_total: u32 = 0xffff_f800

// `moves` has, for each cell of the band, the position in Move.all of the last move on a
// cheapest path to it. `cost` is the whole alignment's.
pub data Filled { moves: List<u8>, cost: Int }

// Returns the last move on a cheapest path to a cell of the band, and a number of times that the
// path makes it in a row.
pub fn Filled.last_moves(self, band: Band, row: Size, column: Size) -> (Move, Size) {
  move = Move.all[Int(@moves[band.cell(row, column)])]
  var count: Size = 1
  while move is :pair
      and count < min(row, column)
      and @moves[band.cell(row - count, column - count)] == Int(move) {
    count += 1
  }

  (move, count)
}

// One sensor's shadows, with a list for each measure so that a vector can load it.
type Measures { positions: List<u32>, lengths: List<u32>, gaps: List<u32> }
  where lengths.size == positions.size and gaps.size == positions.size

// One shadow in one lane.
type Lane { position: u32, length: u32, gap: u32 }

// Makes lists with room for a vector to run past either end of the shadows. Those begin after the
// margin, or else are in reverse and end before it.
fn Measures.new(shadows: [Shadow], is_reversed: Bool) -> Measures {
  claim result.positions.size == margin + shadows.size + lanes
  claim every i in 0..shadows.size {
    result.has(if is_reversed { shadows.size - 1 - i } else { margin + i }, shadows[i].plain())
  }

  size = margin + shadows.size + lanes
  var positions = List.filled(size, u32(0)), lengths = positions, gaps = positions
  for done, shadow in shadows {
    at = if is_reversed { shadows.size - 1 - done } else { margin + done }
    (positions[at], lengths[at], gaps[at]) =
      (u32.wrap(shadow.position), u32(shadow.length), u32(shadow.gap))
  }

  Measures { positions, lengths, gaps }
}

inline fn Measures.lane(self, at: Size) -> Lane {
  require at < @positions.size

  Lane { position: @positions[at], length: @lengths[at], gap: @gaps[at] }
}

inline fn distance(a: u32, b: u32) -> u32 { u32.wrap(max(i32.wrap(a -% b), i32.wrap(b -% a))) }

inline fn offset_cost(a: u32, b: u32) -> u32 { min(distance(a, b), offset_limit) / offset_divisor }

inline fn front_cost(a: Lane, b: Lane) -> u32 {
  (min(distance(a.gap, b.gap), gap_error_limit) / gap_divisor)
    +% offset_cost(a.position, b.position)
}

inline fn pair_cost(a: Lane, b: Lane) -> u32 {
  (distance(a.length, b.length) *% length_weight) +% front_cost(a, b)
}

// The cost of a merge or a split, in which `first` and `second` are seen elsewhere as `whole`.
inline fn merge_or_split(first: Lane, second: Lane, whole: Lane) -> u32 {
  (distance(first.length +% second.length, whole.length) *% length_weight)
    +% front_cost(first, whole)
    +% offset_cost(second.position +% second.length, whole.position +% whole.length)
    +% merge_or_split_cost
}

// The cheapest way into a cell that has been found so far.
type Choice { total: u32, move: u32 }

inline fn Choice.new(total: u32, move: Move) -> Choice { Choice { total, move: u32(Int(move)) } }

inline fn Choice.or_cheaper(self, is_possible: Bool, other: Choice) -> Choice {
  is_better = is_possible & (i32.wrap(other.total -% @total) < 0)
  Choice {
    total: if is_better { other.total } else { @total },
    move: if is_better { other.move } else { @move },
  }
}

// The band has no breaks, so a cell can always be reached by one of the unmatched moves.
inline fn best_of(possible: [Bool; 5], choices: [Choice; 5]) -> Choice {
  (if possible[0] { choices[0] } else { choices[1] })
    .or_cheaper(possible[1], choices[1])
    .or_cheaper(possible[2], choices[2])
    .or_cheaper(possible[3], choices[3])
    .or_cheaper(possible[4], choices[4])
}

pub simd fn fill(departures: [Shadow], arrivals: [Shadow], band: Band) -> Filled {
  require departures.size + lanes < 1 << 31, arrivals.size + lanes < 1 << 31
  spec table = band.table
  proved require table == table_of(departures, arrivals, table.reach)
  claim result.cost == table.total()

  // Along a diagonal the rows go up as the columns go down, so the arrivals are stored in reverse.
  upstream = Measures.new(departures, is_reversed: false)
  downstream = Measures.new(arrivals, is_reversed: true)
  size = upstream.positions.size
  var firsts = List.filled(size, i32(0)), ends = copy firsts
  for done, partners in band.partners {
    (firsts[margin + done], ends[margin + done]) = (i32(partners.first), i32(partners.end))
  }

  // The totals of the latest four diagonals, with row i at `margin + i`. `cost` is the whole total
  // of the latest one's first cell.
  var current = List.filled(size, starting_total), back1 = copy current, back2 = copy current
  var back3 = copy current, cost = 0
  var last_moves = List.filled(band.cell_count + lanes, u8(0))
  for sum in 1..band.diagonals.size {
    spec corner = Int(band.diagonals[sum - 1].first_row)

    // In the band, the latest three diagonals are the plain table's.
    invariant hold_diagonal(current, table, sum - 1)
      and hold_diagonal(back1, table, sum - 2)
      and hold_diagonal(back2, table, sum - 3)
    invariant cost == table.cheapest(corner, sum - 1 - corner)

    swap(edit back3, edit back2)
    swap(edit back2, edit back1)
    swap(edit back1, edit current)
    diagonal = band.diagonals[sum]
    previous = band.diagonals[sum - 1]

    // Lanes past the diagonal's end compute nonsense. No possible move reads their totals, and the
    // next diagonal overwrites their moves.
    var row = Int(diagonal.first_row)
    while row <= diagonal.last_row {
      invariant row >= diagonal.first_row

      column = sum - row
      reversed = arrivals.size - column
      span = margin + lanes
      totals1 = back1[row..row + span]
      totals2 = back2[row..row + span]
      totals3 = back3[row..row + span]
      first = firsts[row..row + span]
      end = ends[row..row + span]
      if reversed < 0
          or row + span > upstream.positions.size
          or reversed + span > downstream.positions.size {
        panic("the band is inside the table")
      }

      var totals = [u32(0); lanes], moves = [u32(0); lanes]
      for k in 0..lanes {
        invariant every m in 0..k {
          row + m > diagonal.last_row or stands_for(totals[m], table.cheapest(row + m, column - m))
        }

        departure = upstream.lane(row + k + 1)
        earlier_departure = upstream.lane(row + k)
        arrival = downstream.lane(reversed + k)
        earlier_arrival = downstream.lane(reversed + k + 1)

        i = i32.wrap(row) +% i32.wrap(k)
        j = i32.wrap(column - 1) -% i32.wrap(k)
        can_vanish = i > i32.wrap(previous.first_row)
        can_appear = i <= i32.wrap(previous.last_row)
        can_pair = (first[k + 1] <= j) & (j < end[k + 1])
        can_merge = can_pair & (j < end[k])
        can_split = can_pair & (first[k + 1] < j)

        vanish = Choice.new(totals1[k + 1] +% unmatched_cost, :vanish)
        appear = Choice.new(totals1[k + 2] +% unmatched_cost, :appear)
        pair = Choice.new(totals2[k + 1] +% pair_cost(departure, arrival), :pair)
        merge =
          Choice.new(totals3[k] +% merge_or_split(earlier_departure, departure, arrival), :merge)
        split =
          Choice.new(totals3[k + 1] +% merge_or_split(earlier_arrival, arrival, departure), :split)

        possible = [can_vanish, can_appear, can_pair, can_merge, can_split]
        choices = [vanish, appear, pair, merge, split]
        best = best_of(possible, choices)
        proof if row + k <= diagonal.last_row {
          (r, c) = (row + k, column - k)
          prove is_in_band(table, r, c) and i == r and j == c - 1
          unmatched_ways(table, previous, back1, r, c)
          prove is_way(can_vanish, vanish.total, table, :vanish, r, c)
          prove is_way(can_appear, appear.total, table, :appear, r, c)
          pairings_allowed(band, firsts, ends, r, c)
          pair_way(table, upstream, downstream, back2, r, c)
          prove is_way(can_pair, pair.total, table, :pair, r, c)
          merge_way(table, upstream, downstream, back3, r, c)
          prove is_way(can_merge, merge.total, table, :merge, r, c)
          split_way(table, upstream, downstream, back3, r, c)
          best_is_cheapest(table, possible, choices, r, c)
        }

        (totals[k], moves[k]) = (best.total, best.move)
      }

      current[margin + row..margin + row + lanes].copy_from(totals)
      cell = diagonal.first_cell + (row - diagonal.first_row)
      edit cells = last_moves[cell..cell + lanes]
      for k in 0..lanes { cells[k] = u8.wrap(moves[k]) }
      row += lanes
    }

    proof diagonal_is_filled(table, previous, diagonal, back1, current, sum)
    cost += i32.wrap(
      current[margin + Int(diagonal.first_row)] -% back1[margin + Int(previous.first_row)]
    )
  }

  Filled { moves: last_moves, cost }
}
