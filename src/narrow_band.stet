// Fills the alignment table along its diagonals when its band is narrow, as it usually is. One
// *frame* of eight cells then covers the band's whole diagonal, and slides down the table without
// leaving the registers. A vector holds two frames, one for each half of a piece.
//
// Lane k of a frame is the cell k rows below and k columns left of its first. A step moves the
// frame down a row and then right a column, which fills two diagonals. When the band is about to
// leave the frame, the frame is first shifted along its diagonal.
//
// A cell holds the most that its pairings can *save*, compared with leaving all of its events
// unmatched. So an unmatched move adds nothing, and zero stands for a cell that doesn't matter.
import hint
import ./pairing {
  Move, Reach, gap_divisor, gap_error_limit, length_weight, merge_or_split_cost, offset_divisor,
  offset_limit, unmatched_cost,
}
import ./shadows { Shadows }
import ./waypoints { Waypoint }

const frame_size = 8
const lanes = 2 * frame_size

type Cells = [i32; lanes]

// Savings are counted in eighths. That leaves three bits for the move, so that the greatest of the
// ways into a cell says which it was. Of moves that save the same, the later in this list wins.
const unit = 8
const moves_by_tag: [Move; 5] = [:split, :merge, :pair, :appear, :vanish]

inline fn tag(move: Move) -> i32 {
  i32(moves_by_tag.find(move) else panic("each move has a tag"))
}

const vanish_tag = tag(:vanish)
const appear_tag = tag(:appear)
const pair_bonus = i32(2 * unmatched_cost * unit) + tag(:pair)
const merge_tag = tag(:merge)
const joined_bonus = i32((3 * unmatched_cost - merge_or_split_cost) * unit)

// Each measure is scaled so that a difference in it is a cost, once it's rounded down to a unit.
const position_scale = unit / offset_divisor
const gap_scale = unit / gap_divisor
const length_scale = unit * length_weight

// The table's first cell starts with more than any move can add to a zero.
const head_start: i32 = 1 << 15

// These keep savings, times and scaled positions within a lane, with room for the padding.
const max_departures = 50_000
const max_reach = 1 << 20
const max_extent = 1 << 30

// One half of the piece, and where its shadows are in the columns. Along a diagonal the rows go up
// as the columns go down, so its arrivals are stored in reverse.
type Half { start: Waypoint, rows: Size, columns: Size, first_departure: Size, first_arrival: Size }

// Shadows, with times and positions counted from the piece's first, and every distance scaled.
// `doubles` has the sum of each one's length and that of the one ahead.
type Columns {
  times: List<i32>,
  positions: List<i32>,
  tails: List<i32>,
  gaps: List<i32>,
  lengths: List<i32>,
  doubles: List<i32>,
}

type Origin { time: Int, position: Int }

// Returns none if the shadows are too far apart for the lanes.
fn origin_of(departures: Shadows, arrivals: Shadows) -> Origin? {
  times = [
    try departures.times.first(),
    try departures.times.last(),
    try arrivals.times.first(),
    try arrivals.times.last(),
  ]
  positions = [
    try departures.positions.first(),
    try departures.positions.last(),
    try arrivals.positions.first(),
    try arrivals.positions.last(),
  ]
  origin = Origin { time: min(times[0], times[2]), position: min(positions[0], positions[2]) }
  fits = max(times[1], times[3]) - origin.time < max_extent
    and (max(positions[1], positions[3]) - origin.position) * position_scale < max_extent
  if fits { origin } else { none }
}

fn Columns.new(size: Size) -> Columns {
  Columns {
    times: List.filled(size, i32(0)),
    positions: List.filled(size, i32(0)),
    tails: List.filled(size, i32(0)),
    gaps: List.filled(size, i32(0)),
    lengths: List.filled(size, i32(0)),
    doubles: List.filled(size, i32(0)),
  }
}

// Stores `count` shadows from `first` on, in the items from `start` on, in the order that `place`
// gives.
inline fn Columns.store(
  edit self,
  start: Size,
  shadows: Shadows,
  first: Size,
  count: Size,
  origin: Origin,
  place: fn(Int) -> Int,
) {
  (times, positions) =
    (shadows.times[first..first + count], shadows.positions[first..first + count])
  (lengths, gaps) = (shadows.lengths[first..first + count], shadows.gaps[first..first + count])
  edit new_times = @times[start..start + count]
  edit new_positions = @positions[start..start + count]
  edit new_tails = @tails[start..start + count]
  edit new_gaps = @gaps[start..start + count]
  edit new_lengths = @lengths[start..start + count]
  edit new_doubles = @doubles[start..start + count]
  for k in 0..count {
    position = i32.wrap(positions[k] -% origin.position)
    new_times[place(k)] = i32.wrap(times[k] -% origin.time)
    new_positions[place(k)] = position *% position_scale
    new_tails[place(k)] = (position +% lengths[k]) *% position_scale
    new_gaps[place(k)] = gaps[k] *% gap_scale
    new_lengths[place(k)] = lengths[k] *% length_scale
  }

  for k in 1..count {
    new_doubles[place(k)] = (lengths[k - 1] +% lengths[k]) *% length_scale
  }
}

// Padding is out of every shadow's reach. The arrivals' is the farther out, so that it comes too
// early for any departure at the start of a half, and too late for any at the end.
const padding_distance: i32 = 2 * max_reach * position_scale

fn Columns.pad(edit self, start: Size, count: Size, value: i32) {
  @times[start..start + count].fill(value)
  @positions[start..start + count].fill(value)
}

// Adds the half between two waypoints, from item `used` on, with padding for `steps` steps.
inline fn Columns.add_half(
  edit self,
  edit used: Size,
  departures: Shadows,
  arrivals: Shadows,
  start: Waypoint,
  end: Waypoint,
  steps: Size,
  origin: Origin,
) -> Half {
  (rows, columns) = (end.departure - start.departure, end.arrival - start.arrival)
  after = lanes + steps - (rows + columns) / 2
  first_departure = used + lanes
  last_arrival = first_departure + rows + 2 * after
  used = last_arrival + columns + lanes

  @pad(first_departure - lanes, lanes, -padding_distance)
  @store(first_departure, departures, start.departure, rows, origin, k => k)
  @pad(first_departure + rows, after, max_extent + padding_distance)
  @pad(last_arrival - after, after, max_extent + 2 * padding_distance)
  @store(last_arrival, arrivals, start.arrival, columns, origin, k => columns - 1 - k)
  @pad(used - lanes, lanes, -2 * padding_distance)
  Half { start, rows, columns, first_departure, first_arrival: last_arrival + columns - 1 }
}

// The shadows in both frames' lanes.
type Loaded {
  times: Cells,
  positions: Cells,
  tails: Cells,
  gaps: Cells,
  lengths: Cells,
  doubles: Cells,
}

inline fn load(column: [i32], first: Int, second: Int) -> Cells {
  require 0 <= first <= column.size - frame_size, 0 <= second <= column.size - frame_size

  var cells: Cells = [0; lanes]
  for k in 0..frame_size { cells[k] = column[first + k] }
  for k in 0..frame_size { cells[frame_size + k] = column[second + k] }
  cells
}

// Gives each lane the cell that's one further along its frame's diagonal, or one further back.
inline fn next_cells(cells: Cells) -> Cells {
  var moved: Cells = [0; lanes]
  for k in 0..lanes {
    moved[k] = if k % frame_size < frame_size - 1 { cells[(k + 1) % lanes] } else { 0 }
  }

  moved
}

inline fn previous_cells(cells: Cells) -> Cells {
  var moved: Cells = [0; lanes]
  for k in 0..lanes {
    moved[k] = if k % frame_size > 0 { cells[(k + lanes - 1) % lanes] } else { 0 }
  }

  moved
}

// Moves each frame along its diagonal by -1, 0 or 1 cells.
inline fn shifted(cells: Cells, first_shift: Int, second_shift: Int) -> Cells {
  (next, previous) = (next_cells(cells), previous_cells(cells))
  var shifts: Cells = [0; lanes], moved: Cells = [0; lanes]
  for k in 0..frame_size { shifts[k] = i32.wrap(first_shift) }
  for k in 0..frame_size { shifts[frame_size + k] = i32.wrap(second_shift) }
  for k in 0..lanes {
    moved[k] = if shifts[k] > 0 { next[k] } else if shifts[k] < 0 { previous[k] } else { cells[k] }
  }

  moved
}

inline fn distance(a: i32, b: i32) -> i32 { max(a -% b, 0 -% (a -% b)) }

inline fn limited(cost: i32, limit: i32) -> i32 { min(cost, limit) & -unit }

// Fills one diagonal of both frames, from the cells above, to the left of and diagonally before its
// own. A cell's *opening* is what a pairing that starts with its last two shadows has saved before
// lengths are counted, or zero if they can't pair. A merge goes on from the opening above, and a
// split from the one to the left.
inline fn fill_diagonal(
  departures: Loaded,
  arrivals: Loaded,
  reach: i32,
  before: Cells,
  above: Cells,
  left: Cells,
  openings_above: Cells,
  openings_left: Cells,
  edit savings: Cells,
  edit openings: Cells,
  edit tags: [u8],
) {
  require tags.size == lanes

  var best: Cells = [0; lanes]
  for k in 0..lanes {
    offset = distance(departures.positions[k], arrivals.positions[k])
    can_pair = (offset <= reach) & (departures.times[k] < arrivals.times[k])
    front_cost = limited(offset, offset_limit * position_scale)
      +% limited(distance(departures.gaps[k], arrivals.gaps[k]), gap_error_limit * gap_scale)
    tail_cost =
      limited(distance(departures.tails[k], arrivals.tails[k]), offset_limit * position_scale)
    openings[k] = if can_pair { before[k] -% front_cost } else { 0 }

    pair = openings[k] +% (pair_bonus -% distance(departures.lengths[k], arrivals.lengths[k]))
    merge = openings_above[k] -% (distance(departures.doubles[k], arrivals.lengths[k]) -% merge_tag)
    split = openings_left[k] -% distance(departures.lengths[k], arrivals.doubles[k])
    joined = if can_pair { max(merge, split) +% (joined_bonus -% tail_cost) } else { 0 }
    best[k] = max(max(pair, joined), max(above[k] | vanish_tag, left[k] | appear_tag))
  }

  for k in 0..lanes { savings[k] = best[k] & -unit }
  for k in 0..lanes { tags[k] = u8.wrap(best[k]) }
}

// The columns as slices of one size, so that one test of an index covers them all.
type View {
  times: [i32],
  positions: [i32],
  tails: [i32],
  gaps: [i32],
  lengths: [i32],
  doubles: [i32],
  reach: i32,
}
  where positions.size == times.size
    and tails.size == times.size
    and gaps.size == times.size
    and lengths.size == times.size
    and doubles.size == times.size

inline fn View.load(self, first: Int, second: Int) -> Loaded {
  require 0 <= first <= @times.size - frame_size, 0 <= second <= @times.size - frame_size

  Loaded {
    times: load(@times, first, second),
    positions: load(@positions, first, second),
    tails: load(@tails, first, second),
    gaps: load(@gaps, first, second),
    lengths: load(@lengths, first, second),
    doubles: load(@doubles, first, second),
  }
}

inline fn View.is_before_band(self, departure: Int, arrival: Int) -> Bool {
  @positions[arrival] < @positions[departure] -% @reach or @times[arrival] <= @times[departure]
}

inline fn View.is_after_band(self, departure: Int, arrival: Int) -> Bool {
  @positions[arrival] > @positions[departure] +% @reach and @times[arrival] > @times[departure]
}

// Where the shadows are that a frame's first lane will try to pair at the end of its next step.
type Frame { departure: Int, arrival: Int }

// Returns true if the cells that the next step leaves behind, one at each end, are outside the
// band.
inline fn View.covers(self, frame: Frame) -> Bool {
  @is_after_band(frame.departure, frame.arrival)
    and @is_before_band(frame.departure + frame_size, frame.arrival + frame_size - 1)
}

// Returns how far the frame has to move along its diagonal, or none if the band is too wide for it.
fn View.shift_for(self, half: Half, frame: Frame) -> Int? {
  Frame { departure, arrival } = frame
  diagonal = (departure - half.first_departure) + (half.first_arrival - arrival)
  if diagonal >= half.rows + half.columns or @covers(frame) { return 0 }

  // The cell that a shift drops has to be outside the band too.
  if @covers(Frame { departure: departure + 1, arrival: arrival + 1 }) { return 1 }
  can_drop_last = @is_before_band(departure + frame_size - 2, arrival + frame_size - 1)
  if can_drop_last and @covers(Frame { departure: departure - 1, arrival: arrival - 1 }) {
    -1
  } else {
    none
  }
}

// For each step, `tags` has both of its diagonals, and `first_rows` the row of each frame's first
// lane.
pub type Table { halves: [Half; 2], tags: List<u8>, first_rows: List<i32>, pub readonly cost: Int }

// `middle` has to be a waypoint, or the table's last cell. Returns none if the shadows don't suit
// this way of filling the table.
pub simd fn fill(departures: Shadows, arrivals: Shadows, middle: Waypoint, reach: Reach) -> Table? {
  if departures.size() > max_departures or reach > max_reach { return none }

  origin = try origin_of(departures, arrivals)
  events = departures.size() + arrivals.size()
  first_events = middle.departure + middle.arrival
  steps = max(first_events, events - first_events).ceil_div(2)

  var columns = Columns.new(4 * steps + 8 * lanes + 2), used: Size = 0
  (start, end) = (
    Waypoint { departure: 0, arrival: 0 },
    Waypoint { departure: departures.size(), arrival: arrivals.size() },
  )
  first = columns.add_half(edit used, departures, arrivals, start, middle, steps, origin)
  second = columns.add_half(edit used, departures, arrivals, middle, end, steps, origin)
  view = View {
    times: columns.times,
    positions: columns.positions,
    tails: columns.tails,
    gaps: columns.gaps,
    lengths: columns.lengths,
    doubles: columns.doubles,
    reach: i32(reach * position_scale),
  }

  var tags = List.filled(2 * lanes * steps, u8(0)), first_rows = List.filled(2 * steps, i32(0))
  saved = try sweep(view, first, second, edit tags, edit first_rows)
  Table { halves: [first, second], tags, first_rows, cost: events * unmatched_cost - saved }
}

// Returns what the two halves save between them.
simd fn sweep(
  view: View,
  first: Half,
  second: Half,
  edit tags: [u8],
  edit first_rows: [i32],
) -> Int? {
  require tags.size == lanes * first_rows.size

  // Each frame starts with its half's first cell in the middle.
  lead = frame_size / 2
  var one = Frame { departure: first.first_departure - lead, arrival: first.first_arrival - lead }
  var two = Frame { departure: second.first_departure - lead, arrival: second.first_arrival - lead }
  var savings: Cells = [head_start; lanes]
  var left: Cells = [head_start; lanes]
  var openings: Cells = [0; lanes]
  var arrivals = view.load(one.arrival + 1, two.arrival + 1)
  for step in 0..first_rows.size / 2 {
    if not (view.covers(one) and view.covers(two)) {
      hint.cold_path()
      (shift_one, shift_two) = (try view.shift_for(first, one), try view.shift_for(second, two))
      one = Frame { departure: one.departure + shift_one, arrival: one.arrival + shift_one }
      two = Frame { departure: two.departure + shift_two, arrival: two.arrival + shift_two }
      savings = shifted(savings, shift_one, shift_two)
      left = shifted(left, shift_one, shift_two)
      openings = shifted(openings, shift_one, shift_two)
      arrivals = view.load(one.arrival + 1, two.arrival + 1)
    }

    edit step_tags = tags[2 * lanes * step..2 * lanes * (step + 1)]
    first_rows[2 * step] = i32.wrap(one.departure)
    first_rows[2 * step + 1] = i32.wrap(two.departure)

    // Down a row.
    departures = view.load(one.departure, two.departure)
    above = savings
    openings_above = openings
    fill_diagonal(
      departures,
      arrivals,
      view.reach,
      left,
      above,
      next_cells(above),
      openings_above,
      next_cells(openings_above),
      edit savings,
      edit openings,
      edit step_tags[..lanes],
    )

    // Right a column.
    arrivals = view.load(one.arrival, two.arrival)
    left = savings
    openings_left = openings
    fill_diagonal(
      departures,
      arrivals,
      view.reach,
      above,
      previous_cells(left),
      left,
      previous_cells(openings_left),
      openings_left,
      edit savings,
      edit openings,
      edit step_tags[lanes..],
    )

    one = Frame { departure: one.departure + 1, arrival: one.arrival - 1 }
    two = Frame { departure: two.departure + 1, arrival: two.arrival - 1 }
  }

  // Past its half's last cell, a frame only passes that cell's savings on.
  var most_one = head_start, most_two = head_start
  for k in 0..frame_size {
    (most_one, most_two) = (max(most_one, savings[k]), max(most_two, savings[frame_size + k]))
  }

  (Int(most_one - head_start) + Int(most_two - head_start)) / unit
}

// Returns the last move on a cheapest path to a cell of the band, other than the first. Where an
// unmatched move ties with others, it may say :vanish though the cell above is outside the band.
pub inline fn Table.last_move(self, row: Size, column: Size) -> Move {
  side = Int(row + column > @halves[1].start.departure + @halves[1].start.arrival)
  half = @halves[side]
  if row == half.start.departure { return :appear }

  diagonal = (row - half.start.departure) + (column - half.start.arrival) - 1
  lane =
    half.first_departure + (row - half.start.departure) - 1 - @first_rows[diagonal / 2 * 2 + side]
  moves_by_tag[Int(@tags[diagonal * lanes + side * frame_size + lane] & (unit - 1))]
}
