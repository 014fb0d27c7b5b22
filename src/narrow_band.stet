// Fills the alignment table along its diagonals when its band is narrow, as it usually is. One
// *frame* of eight cells then covers the band's whole diagonal, and slides down the table without
// leaving the registers. A vector holds two frames, one for each half of a piece.
//
// Lane k of a frame is the cell k rows below and k columns left of its first. A step moves the
// frame down a row and then right a column, which fills two diagonals. When the band is about to
// leave the frame, the frame is first shifted along its diagonal.
//
// A cell holds the most that its pairings can *save*, compared with leaving all of its events
// unmatched. So an unmatched move adds nothing, and zero stands for a cell that doesn't matter.
part proofs/narrow_columns, proofs/narrow_frames

import masks { bitmask_x16 }
import ./band { band_loses_nothing, crosses_each_diagonal, is_in_band, last_band_move }
import ./cheapest { PlainTable, corners_agree, front_cost }
import ./pairing {
  Move, PlainShadow, Reach, are_in_order, gap_divisor, gap_error_limit, length_weight,
  merge_or_split_cost, offset_divisor, offset_limit, unmatched_cost,
}
import ./shadows { Shadows, plain_table }
import ./waypoints { Waypoint }

const frame_size = 8
const lanes = 2 * frame_size

type Cells = [i32; lanes]

// Savings are counted in eighths. That leaves three bits for the move, so that the greatest of the
// ways into a cell says which it was. Of moves that save the same, the later in this list wins.
const unit = 8
const moves_by_tag: [Move; 5] = [:split, :merge, :pair, :appear, :vanish]

inline fn tag(move: Move) -> i32 {
  i32(moves_by_tag.find(move) else panic("each move has a tag"))
}

const vanish_tag = tag(:vanish)
const appear_tag = tag(:appear)
const pair_tag = tag(:pair)
const pair_bonus = i32(2 * unmatched_cost * unit) + pair_tag
const merge_tag = tag(:merge)
const joined_bonus = i32((3 * unmatched_cost - merge_or_split_cost) * unit)

// Each measure is scaled so that a difference in it is a cost, once it's rounded down to a unit.
const position_scale = unit / offset_divisor
const gap_scale = unit / gap_divisor
const length_scale = unit * length_weight
const length_to_position = (length_scale / position_scale).trailing_zeros()

// The table's first cell starts with more than any move can add to a zero.
const head_start: i32 = 1 << 15

// These keep savings, times and scaled positions within a lane, with room for the padding.
const max_events = 150_000
const max_reach = 1 << 20
const max_extent = 1 << 30

// One half of the piece, and where its shadows are in the columns. Along a diagonal the rows go up
// as the columns go down, so its arrivals are stored in reverse.
type Half {
  start: Waypoint,
  rows: Size,
  columns: Size,
  first_departure: Size,
  first_arrival: Size,
  origin: ProofOnly<Origin>,
  table: ProofOnly<PlainTable>,
}

// Shadows, with times and positions counted from the piece's first, and every distance scaled.
type Columns { times: List<i32>, positions: List<i32>, gaps: List<i32>, lengths: List<i32> }
  where positions.size == times.size and gaps.size == times.size and lengths.size == times.size

type Origin { time: Int, position: Int }

// Returns none if the shadows are too far apart for the lanes.
fn origin_of(departures: Shadows, arrivals: Shadows) -> Origin? {
  proved require are_in_order(departures.plain()), are_in_order(arrivals.plain())
  claim if result is some(origin) {
    origin.suits(departures.plain()) and origin.suits(arrivals.plain())
  }

  times = [
    try departures.times.first(),
    try departures.times.last(),
    try arrivals.times.first(),
    try arrivals.times.last(),
  ]
  positions = [
    try departures.positions.first(),
    try departures.positions.last(),
    try arrivals.positions.first(),
    try arrivals.positions.last(),
  ]
  origin = Origin { time: min(times[0], times[2]), position: min(positions[0], positions[2]) }
  fits = max(times[1], times[3]) - origin.time < max_extent
    and (max(positions[1], positions[3]) - origin.position) * position_scale < max_extent

  if fits { origin } else { none }
}

fn Columns.new(size: Size) -> Columns {
  claim are_tame(result.items())

  Columns {
    times: List.filled(size, i32(0)),
    positions: List.filled(size, i32(0)),
    gaps: List.filled(size, i32(0)),
    lengths: List.filled(size, i32(0)),
  }
}

// Stores `count` shadows from `first` on, in the items from `start` on.
inline fn Columns.store(
  edit self,
  start: Size,
  shadows: Shadows,
  first: Size,
  count: Size,
  origin: Origin,
  is_reversed: Bool,
) {
  proved require origin.suits(shadows.plain())
  claim first + count <= shadows.size()
    and differ_only_in((old self).items(), @items(), start, start + count)
  claim every at in start..start + count {
    k = if is_reversed { start + count - 1 - at } else { at - start }
    @items()[at] == origin.scale(shadows.plain()[first + k])
  }

  (times, positions) =
    (shadows.times[first..first + count], shadows.positions[first..first + count])
  (lengths, gaps) = (shadows.lengths[first..first + count], shadows.gaps[first..first + count])
  edit new_times = @times[start..start + count]
  edit new_positions = @positions[start..start + count]
  edit new_gaps = @gaps[start..start + count]
  edit new_lengths = @lengths[start..start + count]
  for k in 0..count {
    invariant every at in 0..count {
      from = if is_reversed { count - 1 - at } else { at }
      from >= k
        or item_of(new_times[at], new_positions[at], new_gaps[at], new_lengths[at])
          == origin.scale(shadows.plain()[first + from])
    }

    place = if is_reversed { count - 1 - k } else { k }
    new_times[place] = i32.wrap(times[k] -% origin.time)
    new_positions[place] = i32.wrap(positions[k] -% origin.position) *% position_scale
    new_gaps[place] = gaps[k] *% gap_scale
    new_lengths[place] = lengths[k] *% length_scale
  }
}

// Padding is out of every shadow's reach. The arrivals' is the farther out, so that it comes too
// early for any departure at the start of a half, and too late for any at the end.
const padding_distance: i32 = 2 * max_reach * position_scale

fn Columns.pad(edit self, start: Size, count: Size, value: i32) {
  claim differ_only_in((old self).items(), @items(), start, start + count)
  claim every at in start..start + count {
    @items()[at] == PlainShadow { ..(old self).items()[at], time: value, position: value }
  }

  @times[start..start + count].fill(value)
  @positions[start..start + count].fill(value)
}

// Adds the half between two waypoints, from item `used` on, with padding for `steps` steps.
inline fn Columns.add_half(
  edit self,
  edit used: Size,
  departures: Shadows,
  arrivals: Shadows,
  start: Waypoint,
  end: Waypoint,
  steps: Size,
  origin: Origin,
  table: ProofOnly<PlainTable>,
) -> Half {
  proved require origin.suits(departures.plain()),
    origin.suits(arrivals.plain()),
    are_tame(@items())
  proved require table.is_part_of(
    plain_table(departures, arrivals, table.reach),
    start.departure,
    start.arrival,
  )
  proved require table.rows() == end.departure - start.departure
  proved require table.columns() == end.arrival - start.arrival
  proved require table.rows() + table.columns() <= 2 * steps
  claim are_tame(@items()) and differ_only_in((old self).items(), @items(), old used, used)
  claim result.table == table and result.is_laid_out(@items())
  claim result.first_departure + result.rows <= result.first_arrival
    and result.first_arrival + lanes < used

  (rows, columns) = (end.departure - start.departure, end.arrival - start.arrival)
  after = lanes + steps - (rows + columns) / 2
  first_departure = used + lanes
  last_arrival = first_departure + rows + 2 * after
  used = last_arrival + columns + lanes

  @pad(first_departure - lanes, lanes, -padding_distance)
  @store(first_departure, departures, start.departure, rows, origin, is_reversed: false)
  @pad(first_departure + rows, after, max_extent + padding_distance)
  @pad(last_arrival - after, after, max_extent + 2 * padding_distance)
  @store(last_arrival, arrivals, start.arrival, columns, origin, is_reversed: true)
  @pad(used - lanes, lanes, -2 * padding_distance)
  half = Half {
    start,
    rows,
    columns,
    first_departure,
    first_arrival: last_arrival + columns - 1,
    origin: proof_only(origin),
    table,
  }

  prove every i in -lanes..rows + lanes { half.has_departure(@items(), i) }
  prove every j in -lanes..columns + lanes { half.has_arrival(@items(), j) }
  half
}

// The shadows in both frames' lanes, with the lengths of the ones just ahead of them.
type Loaded { times: Cells, positions: Cells, gaps: Cells, lengths: Cells, lengths_ahead: Cells }

inline fn load(column: [i32], first: Int, second: Int) -> Cells {
  require 0 <= first <= column.size - frame_size, 0 <= second <= column.size - frame_size
  claim every k in 0..lanes {
    result[k] == column[if k < frame_size { first + k } else { second + k - frame_size }]
  }

  var cells: Cells = [0; lanes]
  for k in 0..frame_size { cells[k] = column[first + k] }
  for k in 0..frame_size { cells[frame_size + k] = column[second + k] }
  cells
}

// Gives each lane the cell that's one further along its frame's diagonal, or one further back.
inline fn next_cells(cells: Cells) -> Cells {
  claim is_shifted(cells, result, 0, 1) and is_shifted(cells, result, frame_size, 1)

  var moved: Cells = [0; lanes]
  for k in 0..lanes {
    moved[k] = if k % frame_size < frame_size - 1 { cells[(k + 1) % lanes] } else { 0 }
  }

  moved
}

inline fn previous_cells(cells: Cells) -> Cells {
  claim is_shifted(cells, result, 0, -1) and is_shifted(cells, result, frame_size, -1)

  var moved: Cells = [0; lanes]
  for k in 0..lanes {
    moved[k] = if k % frame_size > 0 { cells[(k + lanes - 1) % lanes] } else { 0 }
  }

  moved
}

// Moves each frame along its diagonal by -1, 0 or 1 cells.
inline fn shifted(cells: Cells, first_shift: Int, second_shift: Int) -> Cells {
  proved require first_shift.abs() <= 1, second_shift.abs() <= 1
  claim is_shifted(cells, result, 0, first_shift)
    and is_shifted(cells, result, frame_size, second_shift)

  (next, previous) = (next_cells(cells), previous_cells(cells))
  var shifts: Cells = [0; lanes], moved: Cells = [0; lanes]
  for k in 0..frame_size { shifts[k] = i32.wrap(first_shift) }
  for k in 0..frame_size { shifts[frame_size + k] = i32.wrap(second_shift) }
  for k in 0..lanes {
    moved[k] = if shifts[k] > 0 { next[k] } else if shifts[k] < 0 { previous[k] } else { cells[k] }
  }

  moved
}

inline fn magnitude(error: i32) -> i32 { max(error, 0 -% error) }

inline fn limited(error: i32, limit: i32) -> i32 {
  claim error == i32.min_value() or result == in_units(min(Int(error).abs(), limit))

  min(magnitude(error), limit) & -unit
}

// One lane's shadow.
type Lane { time: i32, position: i32, gap: i32, length: i32, length_ahead: i32 }

inline fn Loaded.lane(self, k: Int) -> Lane {
  require 0 <= k < lanes

  Lane {
    time: @times[k],
    position: @positions[k],
    gap: @gaps[k],
    length: @lengths[k],
    length_ahead: @lengths_ahead[k],
  }
}

// Returns a cell's savings, its opening, and its savings with the move's tag. It's filled from the
// cells above, to the left of and diagonally before it. Its *opening* is what a pairing that starts
// with its last two shadows has saved before lengths are counted, or zero if they can't pair. A
// merge goes on from the opening above, and a split from the one to the left.
inline fn fill_cell(
  departure: Lane,
  arrival: Lane,
  reach: i32,
  before: i32,
  above: i32,
  left: i32,
  opening_above: i32,
  opening_left: i32,
) -> (i32, i32, i32) {
  spec cell = CellInputs {
    departure,
    arrival,
    reach,
    before,
    above,
    left,
    opening_above,
    opening_left,
  }

  proved require cell.is_below(highest_ceiling)
  claim result.0 == cell.saving() and result.1 == cell.opening()

  offset = arrival.position -% departure.position
  growth = arrival.length -% departure.length
  can_pair = (magnitude(offset) <= reach) & (departure.time < arrival.time)
  front = limited(offset, offset_limit * position_scale)
    +% limited(arrival.gap -% departure.gap, gap_error_limit * gap_scale)
  tail = limited(offset +% (growth >> length_to_position), offset_limit * position_scale)
  opening = if can_pair { before -% front } else { 0 }
  prove offset == cell.offset() and growth == cell.growth() and can_pair == cell.can_pair()
  prove tail == cell.tail() and opening == cell.opening()

  pair = opening +% (pair_bonus -% magnitude(growth))
  merge = opening_above -% (magnitude(growth -% departure.length_ahead) -% merge_tag)
  split = opening_left -% magnitude(growth +% arrival.length_ahead)
  joined = if can_pair { max(merge, split) +% (joined_bonus -% tail) } else { 0 }
  paired = max(pair, joined)
  best = max(paired, max(above | vanish_tag, left | appear_tag))
  prove pair == cell.pair() and merge == cell.merge() and split == cell.split()

  // The savings are `best` without its tag, by a shorter chain, since the next diagonal waits.
  (max(paired & -unit, max(above, left)), opening, best)
}

// Fills one diagonal of both frames.
inline fn fill_diagonal(
  departures: Loaded,
  arrivals: Loaded,
  reach: i32,
  before: Cells,
  above: Cells,
  left: Cells,
  openings_above: Cells,
  openings_left: Cells,
  edit savings: Cells,
  edit openings: Cells,
  edit tags: [u8],
) {
  require tags.size == lanes
  spec inputs = Inputs {
    departures,
    arrivals,
    reach,
    before,
    above,
    left,
    openings_above,
    openings_left,
  }

  proved require inputs.are_below(highest_ceiling)
  claim inputs.give(savings, openings)

  var best: Cells = [0; lanes]
  for k in 0..lanes {
    (savings[k], openings[k], best[k]) = fill_cell(
      departures.lane(k),
      arrivals.lane(k),
      reach,
      before[k],
      above[k],
      left[k],
      openings_above[k],
      openings_left[k],
    )
  }

  for k in 0..lanes { tags[k] = u8.wrap(best[k]) }
}

// The columns as slices of one size, so that one test of an index covers them all.
type View { times: [i32], positions: [i32], gaps: [i32], lengths: [i32], reach: i32 }
  where positions.size == times.size and gaps.size == times.size and lengths.size == times.size

// `ahead` leads from a shadow's index to that of the one before it.
inline fn View.load(self, first: Int, second: Int, ahead: Int) -> Loaded {
  require 0 < first < @times.size - frame_size,
    0 < second < @times.size - frame_size,
    ahead.abs() == 1
  claim result.is_from(@items(), 0, first, ahead)
    and result.is_from(@items(), frame_size, second, ahead)
  claim if are_tame(@items()) { result.is_tame() }

  Loaded {
    times: load(@times, first, second),
    positions: load(@positions, first, second),
    gaps: load(@gaps, first, second),
    lengths: load(@lengths, first, second),
    lengths_ahead: load(@lengths, first + ahead, second + ahead),
  }
}

// Where the shadows are that a frame's first lane will try to pair at the end of its next step.
type Frame { departure: Int, arrival: Int }

inline fn Frame.shifted(self, shift: Int) -> Frame {
  Frame { departure: @departure +% shift, arrival: @arrival +% shift }
}

// A frame covers the band for its next step if the cells that the step leaves behind, one at each
// end, are outside it. They are if the first one's arrival is too late to pair, and the last one's
// too early.
inline fn View.covers(self, frame: Frame) -> Bool {
  proved require are_tame(@items())
  claim if result { are_covering(@items(), @reach, frame) }

  @positions[frame.arrival] -% @positions[frame.departure] > @reach
    and @times[frame.arrival] > @times[frame.departure]
    and @is_too_early(frame.departure + frame_size, frame.arrival + frame_size - 1)
}

inline fn View.is_too_early(self, departure: Int, arrival: Int) -> Bool {
  proved require are_tame(@items())
  claim if result { looks_early(@items(), @reach, departure, arrival) }

  @positions[departure] -% @positions[arrival] > @reach or @times[arrival] <= @times[departure]
}

// A quick test that both frames cover the band. It has only their own lanes to go by, so it asks
// for a cell to spare.
inline fn both_cover(departures: Loaded, arrivals: Loaded, reach: i32) -> Bool {
  proved require departures.is_tame(), arrivals.is_tame(), 0 <= reach <= max_reach * position_scale
  claim if result {
    lanes_cover(departures, arrivals, reach, 0)
      and lanes_cover(departures, arrivals, reach, frame_size)
  }

  is_forward = bitmask_x16(k => departures.times[k] < arrivals.times[k])
  is_behind = bitmask_x16(k => arrivals.positions[k] -% departures.positions[k] > reach)
  is_ahead = bitmask_x16(k => arrivals.positions[k] -% departures.positions[k] < 0 -% reach)
  (is_forward & is_behind & 0x0101) | ((~is_forward | is_ahead) & 0x8080) == 0x8181
}

// Returns how far the frame has to move along its diagonal, or none if the band is too wide for it.
inline fn View.shift_for(self, half: Half, frame: Frame) -> Int? {
  proved require are_tame(@items()), 0 <= frame.departure <= 1 << 56, 0 <= frame.arrival <= 1 << 56
  claim if result is some(shift) { half.may_shift(@items(), @reach, frame, shift) }

  diagonal = (frame.departure - half.first_departure) + (half.first_arrival - frame.arrival)
  last = frame.shifted(frame_size - 1)
  has_room = @covers(frame) and @is_too_early(last.departure, last.arrival)
  if has_room or diagonal >= half.rows + half.columns { return 0 }

  // The cell that a shift drops has to be outside the band too. Going forward, it must be.
  if @covers(frame.shifted(1)) { return 1 }
  if @covers(frame) { return 0 }
  if @covers(frame.shifted(-1)) and @is_too_early(last.departure - 1, last.arrival) {
    -1
  } else {
    none
  }
}

// For each step, `tags` has both of its diagonals, and `drifts` has each frame's departure, less
// the number of steps before it.
pub type Table { halves: [Half; 2], tags: List<u8>, drifts: List<i32>, pub readonly cost: Int }

// `middle` has to be a waypoint, or the table's last cell. Returns none if the shadows don't suit
// this way of filling the table.
pub simd fn fill(departures: Shadows, arrivals: Shadows, middle: Waypoint, reach: Reach) -> Table? {
  spec table = plain_table(departures, arrivals, reach)
  proved require table.is_ordered(), table.has_cell(middle.departure, middle.arrival)

  // It misses no way through the middle that's cheaper than the one that it finds.
  claim if result is some(filled) {
    filled.cost <= table.total_via(middle.departure, middle.arrival)
  }

  events = departures.size() + arrivals.size()
  if events > max_events or reach > max_reach { return none }

  proof unfold table.is_ordered()
  origin = try origin_of(departures, arrivals)
  first_events = middle.departure + middle.arrival
  steps = max(first_events, events - first_events).ceil_div(2)

  var columns = Columns.new(4 * steps + 8 * lanes + 2), used: Size = 0
  (start, end) = (
    Waypoint { departure: 0, arrival: 0 },
    Waypoint { departure: departures.size(), arrival: arrivals.size() },
  )
  spec first_table = table.part(0, 0, middle.departure, middle.arrival)
  spec second_table = table.after(middle.departure, middle.arrival)
  first = columns.add_half(
    edit used,
    departures,
    arrivals,
    start,
    middle,
    steps,
    origin,
    proof_only(first_table),
  )
  spec (items_before, used_before) = (columns.items(), used)
  second = columns.add_half(
    edit used,
    departures,
    arrivals,
    middle,
    end,
    steps,
    origin,
    proof_only(second_table),
  )
  proof {
    stays_laid_out(first, items_before, columns.items(), used_before, used)
    corners_agree(first_table, table, middle.departure, middle.arrival)
  }

  view = View {
    times: columns.times,
    positions: columns.positions,
    gaps: columns.gaps,
    lengths: columns.lengths,
    reach: i32(reach * position_scale),
  }

  var tags = List.filled(2 * lanes * steps, u8(0)), drifts = List.filled(2 * steps, i32(0))
  saved = try sweep(view, first, second, edit tags, edit drifts)
  Table { halves: [first, second], tags, drifts, cost: events * unmatched_cost - saved }
}

// Returns what the two halves save between them.
simd fn sweep(view: View, first: Half, second: Half, edit tags: [u8], edit drifts: [i32]) -> Int? {
  require tags.size == lanes * drifts.size
  spec items = view.items()
  proved require are_tame(items),
    first.is_ready(items, view.reach),
    second.is_ready(items, view.reach)
  proved require first.events() <= drifts.size / 2 * 2, second.events() <= drifts.size / 2 * 2
  proved require drifts.size <= max_events + 1
  claim if result is some(found) { found >= first.most_saved() + second.most_saved() }

  // Each frame starts with its half's first cell in the middle.
  lead = frame_size / 2
  var one = Frame { departure: first.first_departure - lead, arrival: first.first_arrival - lead }
  var two = Frame { departure: second.first_departure - lead, arrival: second.first_arrival - lead }
  var savings: Cells = [head_start; lanes]
  var left: Cells = [head_start; lanes]
  var openings: Cells = [0; lanes]
  var arrivals = view.load(one.arrival + 1, two.arrival + 1, ahead: 1)

  for step in 0..drifts.size / 2 {
    invariant first.diagonal_of(one) == 2 * step and second.diagonal_of(two) == 2 * step

    // Each frame has all of the band's cells on its diagonal, and misses no savings in them.
    invariant first.is_followed(one, 0, savings, left, openings)
      and second.is_followed(two, frame_size, savings, left, openings)
    invariant are_below(2 * step, savings, left, openings) and arrivals.is_tame()

    var departures = view.load(one.departure, two.departure, ahead: -1)
    var next_arrivals = view.load(one.arrival, two.arrival, ahead: 1)
    if not both_cover(departures, next_arrivals, view.reach) {
      (shift_one, shift_two) = (try view.shift_for(first, one), try view.shift_for(second, two))
      spec (one_before, two_before) = (one, two)
      spec (savings_before, left_before, openings_before) = (savings, left, openings)
      (one, two) = (one.shifted(shift_one), two.shifted(shift_two))
      savings = shifted(savings, shift_one, shift_two)
      left = shifted(left, shift_one, shift_two)
      openings = shifted(openings, shift_one, shift_two)
      proof {
        shift_follows(
          first,
          items,
          view.reach,
          one_before,
          shift_one,
          one,
          0,
          [savings_before, left_before, openings_before],
          [savings, left, openings],
        )
        shift_follows(
          second,
          items,
          view.reach,
          two_before,
          shift_two,
          two,
          frame_size,
          [savings_before, left_before, openings_before],
          [savings, left, openings],
        )
      }

      departures = view.load(one.departure, two.departure, ahead: -1)
      arrivals = view.load(one.arrival + 1, two.arrival + 1, ahead: 1)
      next_arrivals = view.load(one.arrival, two.arrival, ahead: 1)
    } else {
      proof {
        lanes_cover_the_band(first, items, view.reach, one, 0, departures, next_arrivals, [
          savings,
          left,
          openings,
        ])
        lanes_cover_the_band(
          second,
          items,
          view.reach,
          two,
          frame_size,
          departures,
          next_arrivals,
          [savings, left, openings],
        )
      }
    }

    edit step_tags = tags[2 * lanes * step..2 * lanes * (step + 1)]
    drifts[2 * step] = i32.wrap(one.departure - step)
    drifts[2 * step + 1] = i32.wrap(two.departure - step)

    // Down a row.
    (above, openings_above) = (savings, openings)
    (beside, openings_beside) = (next_cells(above), next_cells(openings_above))
    spec down = Inputs {
      departures,
      arrivals,
      reach: view.reach,
      before: left,
      above,
      left: beside,
      openings_above,
      openings_left: openings_beside,
    }

    proof down_is_below(down, 2 * step)
    fill_diagonal(
      departures,
      arrivals,
      view.reach,
      left,
      above,
      beside,
      openings_above,
      openings_beside,
      edit savings,
      edit openings,
      edit step_tags[..lanes],
    )

    // Right a column.
    arrivals = next_arrivals
    left = savings
    openings_left = openings
    (over, openings_over) = (previous_cells(left), previous_cells(openings_left))
    spec right = Inputs {
      departures,
      arrivals,
      reach: view.reach,
      before: above,
      above: over,
      left,
      openings_above: openings_over,
      openings_left,
    }

    proof right_is_below(down, right, 2 * step)
    fill_diagonal(
      departures,
      arrivals,
      view.reach,
      above,
      over,
      left,
      openings_over,
      openings_left,
      edit savings,
      edit openings,
      edit step_tags[lanes..],
    )

    spec (one_before, two_before) = (one, two)
    one = Frame { departure: one.departure + 1, arrival: one.arrival - 1 }
    two = Frame { departure: two.departure + 1, arrival: two.arrival - 1 }
    proof {
      step_stays_below(right, 2 * step, savings, openings)
      step_follows(first, items, one_before, one, 0, down, right, savings, openings)
      step_follows(second, items, two_before, two, frame_size, down, right, savings, openings)
    }
  }

  // Past its half's last cell, a frame only passes that cell's savings on.
  proof {
    ends_in_frame(first, one, 0, savings, left, openings)
    ends_in_frame(second, two, frame_size, savings, left, openings)
  }

  var most_one = head_start, most_two = head_start
  for k in 0..frame_size {
    (most_one, most_two) = (max(most_one, savings[k]), max(most_two, savings[frame_size + k]))
  }

  (Int(most_one - head_start) + Int(most_two - head_start)) / unit
}

// Returns the last move on a cheapest path to a cell of the band, other than the first, and a
// number of times that the path makes it in a row. Where the unmatched moves tie, it may say
// :vanish though the cell above is outside the band.
pub inline fn Table.last_moves(self, row: Size, column: Size) -> (Move, Size) {
  side = Int(row + column > @halves[1].start.departure + @halves[1].start.arrival)
  half = @halves[side]
  (rows, columns) = (row - half.start.departure, column - half.start.arrival)
  if rows <= 0 { return (:appear, 1) }
  if columns <= 0 { return (:vanish, 1) }

  // Each pair goes back one step, and stays in its lane unless the frame was shifted.
  (step, phase) = ((rows + columns - 1) / 2, (rows + columns - 1) % 2)
  origin = phase * lanes + side * frame_size + half.first_departure + (rows - 1) - step
  move = moves_by_tag[@tag_at(step, side, origin)]
  if move is not :pair { return (move, 1) }

  first_step = step + 1 - min(rows, columns)
  var start = step
  while start > first_step and @tag_at(start - 1, side, origin) == pair_tag { start -= 1 }
  (:pair, step + 1 - start)
}

inline fn Table.tag_at(self, step: Int, side: Int, origin: Int) -> Int {
  @tags[((2 * lanes) *% step) +% origin -% Int(@drifts[(2 *% step) +% side])] & (unit - 1)
}
