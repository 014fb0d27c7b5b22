// Fills the alignment table along its diagonals when its band is narrow, as it usually is. One
// *frame* of eight cells then covers the band's whole diagonal, and slides down the table without
// leaving the registers. A vector holds two frames, one for each half of a piece.
//
// Lane k of a frame is the cell k rows below and k columns left of its first. A step moves the
// frame down a row and then right a column, which fills two diagonals. When the band is about to
// leave the frame, the frame is first shifted along its diagonal.
//
// A cell holds the most that its pairings can *save*, compared with leaving all of its events
// unmatched. So an unmatched move adds nothing, and zero stands for a cell that doesn't matter.
import masks { bitmask_x16 }
import ./pairing {
  Move, Reach, gap_divisor, gap_error_limit, length_weight, merge_or_split_cost, offset_divisor,
  offset_limit, unmatched_cost,
}
import ./shadows { Shadows }
import ./waypoints { Waypoint }

const frame_size = 8
const lanes = 2 * frame_size

type Cells = [i32; lanes]

// Savings are counted in eighths. That leaves three bits for the move, so that the greatest of the
// ways into a cell says which it was. Of moves that save the same, the later in this list wins.
const unit = 8
const moves_by_tag: [Move; 5] = [:split, :merge, :pair, :appear, :vanish]

inline fn tag(move: Move) -> i32 {
  i32(moves_by_tag.find(move) else panic("each move has a tag"))
}

const vanish_tag = tag(:vanish)
const appear_tag = tag(:appear)
const pair_tag = tag(:pair)
const pair_bonus = i32(2 * unmatched_cost * unit) + pair_tag
const merge_tag = tag(:merge)
const joined_bonus = i32((3 * unmatched_cost - merge_or_split_cost) * unit)

// Each measure is scaled so that a difference in it is a cost, once it's rounded down to a unit.
const position_scale = unit / offset_divisor
const gap_scale = unit / gap_divisor
const length_scale = unit * length_weight
const length_to_position = (length_scale / position_scale).trailing_zeros()

// The table's first cell starts with more than any move can add to a zero.
const head_start: i32 = 1 << 15

// These keep savings, times and scaled positions within a lane, with room for the padding.
const max_departures = 50_000
const max_reach = 1 << 20
const max_extent = 1 << 30

// One half of the piece, and where its shadows are in the columns. Along a diagonal the rows go up
// as the columns go down, so its arrivals are stored in reverse.
type Half { start: Waypoint, rows: Size, columns: Size, first_departure: Size, first_arrival: Size }

// Shadows, with times and positions counted from the piece's first, and every distance scaled.
type Columns { times: List<i32>, positions: List<i32>, gaps: List<i32>, lengths: List<i32> }

type Origin { time: Int, position: Int }

// Returns none if the shadows are too far apart for the lanes.
fn origin_of(departures: Shadows, arrivals: Shadows) -> Origin? {
  times = [
    try departures.times.first(),
    try departures.times.last(),
    try arrivals.times.first(),
    try arrivals.times.last(),
  ]
  positions = [
    try departures.positions.first(),
    try departures.positions.last(),
    try arrivals.positions.first(),
    try arrivals.positions.last(),
  ]
  origin = Origin { time: min(times[0], times[2]), position: min(positions[0], positions[2]) }
  fits = max(times[1], times[3]) - origin.time < max_extent
    and (max(positions[1], positions[3]) - origin.position) * position_scale < max_extent
  if fits { origin } else { none }
}

fn Columns.new(size: Size) -> Columns {
  Columns {
    times: List.filled(size, i32(0)),
    positions: List.filled(size, i32(0)),
    gaps: List.filled(size, i32(0)),
    lengths: List.filled(size, i32(0)),
  }
}

// Stores `count` shadows from `first` on, in the items from `start` on, in the order that `place`
// gives.
inline fn Columns.store(
  edit self,
  start: Size,
  shadows: Shadows,
  first: Size,
  count: Size,
  origin: Origin,
  place: fn(Int) -> Int,
) {
  (times, positions) =
    (shadows.times[first..first + count], shadows.positions[first..first + count])
  (lengths, gaps) = (shadows.lengths[first..first + count], shadows.gaps[first..first + count])
  edit new_times = @times[start..start + count]
  edit new_positions = @positions[start..start + count]
  edit new_gaps = @gaps[start..start + count]
  edit new_lengths = @lengths[start..start + count]
  for k in 0..count {
    new_times[place(k)] = i32.wrap(times[k] -% origin.time)
    new_positions[place(k)] = i32.wrap(positions[k] -% origin.position) *% position_scale
    new_gaps[place(k)] = gaps[k] *% gap_scale
    new_lengths[place(k)] = lengths[k] *% length_scale
  }
}

// Padding is out of every shadow's reach. The arrivals' is the farther out, so that it comes too
// early for any departure at the start of a half, and too late for any at the end.
const padding_distance: i32 = 2 * max_reach * position_scale

fn Columns.pad(edit self, start: Size, count: Size, value: i32) {
  @times[start..start + count].fill(value)
  @positions[start..start + count].fill(value)
}

// Adds the half between two waypoints, from item `used` on, with padding for `steps` steps.
inline fn Columns.add_half(
  edit self,
  edit used: Size,
  departures: Shadows,
  arrivals: Shadows,
  start: Waypoint,
  end: Waypoint,
  steps: Size,
  origin: Origin,
) -> Half {
  (rows, columns) = (end.departure - start.departure, end.arrival - start.arrival)
  after = lanes + steps - (rows + columns) / 2
  first_departure = used + lanes
  last_arrival = first_departure + rows + 2 * after
  used = last_arrival + columns + lanes

  @pad(first_departure - lanes, lanes, -padding_distance)
  @store(first_departure, departures, start.departure, rows, origin, k => k)
  @pad(first_departure + rows, after, max_extent + padding_distance)
  @pad(last_arrival - after, after, max_extent + 2 * padding_distance)
  @store(last_arrival, arrivals, start.arrival, columns, origin, k => columns - 1 - k)
  @pad(used - lanes, lanes, -2 * padding_distance)
  Half { start, rows, columns, first_departure, first_arrival: last_arrival + columns - 1 }
}

// The shadows in both frames' lanes, with the lengths of the ones just ahead of them.
type Loaded { times: Cells, positions: Cells, gaps: Cells, lengths: Cells, lengths_ahead: Cells }

inline fn load(column: [i32], first: Int, second: Int) -> Cells {
  require 0 <= first <= column.size - frame_size, 0 <= second <= column.size - frame_size

  var cells: Cells = [0; lanes]
  for k in 0..frame_size { cells[k] = column[first + k] }
  for k in 0..frame_size { cells[frame_size + k] = column[second + k] }
  cells
}

// Gives each lane the cell that's one further along its frame's diagonal, or one further back.
inline fn next_cells(cells: Cells) -> Cells {
  var moved: Cells = [0; lanes]
  for k in 0..lanes {
    moved[k] = if k % frame_size < frame_size - 1 { cells[(k + 1) % lanes] } else { 0 }
  }

  moved
}

inline fn previous_cells(cells: Cells) -> Cells {
  var moved: Cells = [0; lanes]
  for k in 0..lanes {
    moved[k] = if k % frame_size > 0 { cells[(k + lanes - 1) % lanes] } else { 0 }
  }

  moved
}

// Moves each frame along its diagonal by -1, 0 or 1 cells.
inline fn shifted(cells: Cells, first_shift: Int, second_shift: Int) -> Cells {
  (next, previous) = (next_cells(cells), previous_cells(cells))
  var shifts: Cells = [0; lanes], moved: Cells = [0; lanes]
  for k in 0..frame_size { shifts[k] = i32.wrap(first_shift) }
  for k in 0..frame_size { shifts[frame_size + k] = i32.wrap(second_shift) }
  for k in 0..lanes {
    moved[k] = if shifts[k] > 0 { next[k] } else if shifts[k] < 0 { previous[k] } else { cells[k] }
  }

  moved
}

inline fn magnitude(error: i32) -> i32 { max(error, 0 -% error) }

inline fn limited(error: i32, limit: i32) -> i32 { min(magnitude(error), limit) & -unit }

// Fills one diagonal of both frames, from the cells above, to the left of and diagonally before its
// own. A cell's *opening* is what a pairing that starts with its last two shadows has saved before
// lengths are counted, or zero if they can't pair. A merge goes on from the opening above, and a
// split from the one to the left.
inline fn fill_diagonal(
  departures: Loaded,
  arrivals: Loaded,
  reach: i32,
  before: Cells,
  above: Cells,
  left: Cells,
  openings_above: Cells,
  openings_left: Cells,
  edit savings: Cells,
  edit openings: Cells,
  edit tags: [u8],
) {
  require tags.size == lanes

  var best: Cells = [0; lanes]
  for k in 0..lanes {
    offset = arrivals.positions[k] -% departures.positions[k]
    growth = arrivals.lengths[k] -% departures.lengths[k]
    can_pair = (magnitude(offset) <= reach) & (departures.times[k] < arrivals.times[k])
    front_cost = limited(offset, offset_limit * position_scale)
      +% limited(arrivals.gaps[k] -% departures.gaps[k], gap_error_limit * gap_scale)
    tail_cost = limited(offset +% (growth >> length_to_position), offset_limit * position_scale)
    openings[k] = if can_pair { before[k] -% front_cost } else { 0 }

    pair = openings[k] +% (pair_bonus -% magnitude(growth))
    merge = openings_above[k] -% (magnitude(growth -% departures.lengths_ahead[k]) -% merge_tag)
    split = openings_left[k] -% magnitude(growth +% arrivals.lengths_ahead[k])
    joined = if can_pair { max(merge, split) +% (joined_bonus -% tail_cost) } else { 0 }
    paired = max(pair, joined)
    best[k] = max(paired, max(above[k] | vanish_tag, left[k] | appear_tag))

    // This is `best` without its tag, by a shorter chain, since the next diagonal waits for it.
    savings[k] = max(paired & -unit, max(above[k], left[k]))
  }

  for k in 0..lanes { tags[k] = u8.wrap(best[k]) }
}

// The columns as slices of one size, so that one test of an index covers them all.
type View { times: [i32], positions: [i32], gaps: [i32], lengths: [i32], reach: i32 }
  where positions.size == times.size and gaps.size == times.size and lengths.size == times.size

// `ahead` leads from a shadow's index to that of the one before it.
inline fn View.load(self, first: Int, second: Int, ahead: Int) -> Loaded {
  require 0 < first < @times.size - frame_size,
    0 < second < @times.size - frame_size,
    ahead.abs() == 1

  Loaded {
    times: load(@times, first, second),
    positions: load(@positions, first, second),
    gaps: load(@gaps, first, second),
    lengths: load(@lengths, first, second),
    lengths_ahead: load(@lengths, first + ahead, second + ahead),
  }
}

// Where the shadows are that a frame's first lane will try to pair at the end of its next step.
type Frame { departure: Int, arrival: Int }

inline fn Frame.shifted(self, shift: Int) -> Frame {
  Frame { departure: @departure +% shift, arrival: @arrival +% shift }
}

// A frame covers the band for its next step if the cells that the step leaves behind, one at each
// end, are outside it. They are if the first one's arrival is too late to pair, and the last one's
// too early.
inline fn View.covers(self, frame: Frame) -> Bool {
  @positions[frame.arrival] -% @positions[frame.departure] > @reach
    and @times[frame.arrival] > @times[frame.departure]
    and @is_too_early(frame.departure + frame_size, frame.arrival + frame_size - 1)
}

inline fn View.is_too_early(self, departure: Int, arrival: Int) -> Bool {
  @positions[departure] -% @positions[arrival] > @reach or @times[arrival] <= @times[departure]
}

// A quick test that both frames cover the band. It has only their own lanes to go by, so it asks
// for a cell to spare.
inline fn both_cover(departures: Loaded, arrivals: Loaded, reach: i32) -> Bool {
  is_forward = bitmask_x16(k => departures.times[k] < arrivals.times[k])
  is_behind = bitmask_x16(k => arrivals.positions[k] -% departures.positions[k] > reach)
  is_ahead = bitmask_x16(k => arrivals.positions[k] -% departures.positions[k] < 0 -% reach)
  (is_forward & is_behind & 0x0101) | ((~is_forward | is_ahead) & 0x8080) == 0x8181
}

// Returns how far the frame has to move along its diagonal, or none if the band is too wide for it.
inline fn View.shift_for(self, half: Half, frame: Frame) -> Int? {
  diagonal = (frame.departure - half.first_departure) + (half.first_arrival - frame.arrival)
  last = frame.shifted(frame_size - 1)
  has_room = @covers(frame) and @is_too_early(last.departure, last.arrival)
  if has_room or diagonal >= half.rows + half.columns { return 0 }

  // The cell that a shift drops has to be outside the band too. Going forward, it must be.
  if @covers(frame.shifted(1)) { return 1 }
  if @covers(frame) { return 0 }
  if @covers(frame.shifted(-1)) and @is_too_early(last.departure - 1, last.arrival) {
    -1
  } else {
    none
  }
}

// For each step, `tags` has both of its diagonals, and `drifts` has each frame's departure, less
// the number of steps before it.
pub type Table { halves: [Half; 2], tags: List<u8>, drifts: List<i32>, pub readonly cost: Int }

// `middle` has to be a waypoint, or the table's last cell. Returns none if the shadows don't suit
// this way of filling the table.
pub simd fn fill(departures: Shadows, arrivals: Shadows, middle: Waypoint, reach: Reach) -> Table? {
  if departures.size() > max_departures or reach > max_reach { return none }

  origin = try origin_of(departures, arrivals)
  events = departures.size() + arrivals.size()
  first_events = middle.departure + middle.arrival
  steps = max(first_events, events - first_events).ceil_div(2)

  var columns = Columns.new(4 * steps + 8 * lanes + 2), used: Size = 0
  (start, end) = (
    Waypoint { departure: 0, arrival: 0 },
    Waypoint { departure: departures.size(), arrival: arrivals.size() },
  )
  first = columns.add_half(edit used, departures, arrivals, start, middle, steps, origin)
  second = columns.add_half(edit used, departures, arrivals, middle, end, steps, origin)
  view = View {
    times: columns.times,
    positions: columns.positions,
    gaps: columns.gaps,
    lengths: columns.lengths,
    reach: i32(reach * position_scale),
  }

  var tags = List.filled(2 * lanes * steps, u8(0)), drifts = List.filled(2 * steps, i32(0))
  saved = try sweep(view, first, second, edit tags, edit drifts)
  Table { halves: [first, second], tags, drifts, cost: events * unmatched_cost - saved }
}

// Returns what the two halves save between them.
simd fn sweep(view: View, first: Half, second: Half, edit tags: [u8], edit drifts: [i32]) -> Int? {
  require tags.size == lanes * drifts.size

  // Each frame starts with its half's first cell in the middle.
  lead = frame_size / 2
  var one = Frame { departure: first.first_departure - lead, arrival: first.first_arrival - lead }
  var two = Frame { departure: second.first_departure - lead, arrival: second.first_arrival - lead }
  var savings: Cells = [head_start; lanes]
  var left: Cells = [head_start; lanes]
  var openings: Cells = [0; lanes]
  var arrivals = view.load(one.arrival + 1, two.arrival + 1, ahead: 1)
  for step in 0..drifts.size / 2 {
    var departures = view.load(one.departure, two.departure, ahead: -1)
    var next_arrivals = view.load(one.arrival, two.arrival, ahead: 1)
    if not both_cover(departures, next_arrivals, view.reach) {
      (shift_one, shift_two) = (try view.shift_for(first, one), try view.shift_for(second, two))
      (one, two) = (one.shifted(shift_one), two.shifted(shift_two))
      savings = shifted(savings, shift_one, shift_two)
      left = shifted(left, shift_one, shift_two)
      openings = shifted(openings, shift_one, shift_two)
      departures = view.load(one.departure, two.departure, ahead: -1)
      arrivals = view.load(one.arrival + 1, two.arrival + 1, ahead: 1)
      next_arrivals = view.load(one.arrival, two.arrival, ahead: 1)
    }

    edit step_tags = tags[2 * lanes * step..2 * lanes * (step + 1)]
    drifts[2 * step] = i32.wrap(one.departure - step)
    drifts[2 * step + 1] = i32.wrap(two.departure - step)

    // Down a row.
    above = savings
    openings_above = openings
    fill_diagonal(
      departures,
      arrivals,
      view.reach,
      left,
      above,
      next_cells(above),
      openings_above,
      next_cells(openings_above),
      edit savings,
      edit openings,
      edit step_tags[..lanes],
    )

    // Right a column.
    arrivals = next_arrivals
    left = savings
    openings_left = openings
    fill_diagonal(
      departures,
      arrivals,
      view.reach,
      above,
      previous_cells(left),
      left,
      previous_cells(openings_left),
      openings_left,
      edit savings,
      edit openings,
      edit step_tags[lanes..],
    )

    one = Frame { departure: one.departure + 1, arrival: one.arrival - 1 }
    two = Frame { departure: two.departure + 1, arrival: two.arrival - 1 }
  }

  // Past its half's last cell, a frame only passes that cell's savings on.
  var most_one = head_start, most_two = head_start
  for k in 0..frame_size {
    (most_one, most_two) = (max(most_one, savings[k]), max(most_two, savings[frame_size + k]))
  }

  (Int(most_one - head_start) + Int(most_two - head_start)) / unit
}

// Returns the last move on a cheapest path to a cell of the band, other than the first, and a
// number of times that the path makes it in a row. Where the unmatched moves tie, it may say
// :vanish though the cell above is outside the band.
pub inline fn Table.last_moves(self, row: Size, column: Size) -> (Move, Size) {
  side = Int(row + column > @halves[1].start.departure + @halves[1].start.arrival)
  half = @halves[side]
  (rows, columns) = (row - half.start.departure, column - half.start.arrival)
  if rows <= 0 { return (:appear, 1) }
  if columns <= 0 { return (:vanish, 1) }

  // Each pair goes back one step, and stays in its lane unless the frame was shifted.
  (step, phase) = ((rows + columns - 1) / 2, (rows + columns - 1) % 2)
  origin = phase * lanes + side * frame_size + half.first_departure + (rows - 1) - step
  move = moves_by_tag[@tag_at(step, side, origin)]
  if move is not :pair { return (move, 1) }

  first_step = step + 1 - min(rows, columns)
  var start = step
  while start > first_step and @tag_at(start - 1, side, origin) == pair_tag { start -= 1 }
  (:pair, step + 1 - start)
}

inline fn Table.tag_at(self, step: Int, side: Int, origin: Int) -> Int {
  @tags[((2 * lanes) *% step) +% origin -% Int(@drifts[(2 *% step) +% side])] & (unit - 1)
}
