// Why a frame misses nothing: each cell of the band is in one of its lanes, which has saved at
// least what the plain table's cell does. That it hasn't saved more is checked afterward, by
// `measure`.
part of narrow_band

// What a lane holds for a cell of the plain table.
spec fn worth(table: PlainTable, row: Int, column: Int) -> Int {
  head_start + unit * (1000 * (row + column) - table.cheapest(row, column))
}

spec fn opening_worth(table: PlainTable, i: Int, j: Int) -> Int {
  opaque

  if table.has_events(i, j) {
    worth(table, i, j) - unit * front_cost(table.departures[i], table.arrivals[j])
  } else {
    0
  }
}

spec fn Half.events(self) -> Int { @table.rows() + @table.columns() }

spec fn Half.most_saved(self) -> Int { 1000 * @events() - @table.total() }

// One cell, in exact arithmetic.
spec data CellInputs {
  departure: Lane,
  arrival: Lane,
  reach: Int,
  before: Int,
  above: Int,
  left: Int,
  opening_above: Int,
  opening_left: Int,
}

spec fn in_units(n: Int) -> Int { n.floor_div(unit) * unit }

spec fn CellInputs.offset(self) -> Int { Int(@arrival.position) - @departure.position }

spec fn CellInputs.growth(self) -> Int { Int(@arrival.length) - @departure.length }

spec fn CellInputs.can_pair(self) -> Bool {
  @offset().abs() <= @reach and @departure.time < @arrival.time
}

spec fn CellInputs.front(self) -> Int {
  in_units(min(@offset().abs(), 3200))
    + in_units(min((Int(@arrival.gap) - @departure.gap).abs(), 2400))
}

spec fn CellInputs.tail(self) -> Int {
  in_units(min((@offset() + @growth().floor_div(8)).abs(), 3200))
}

spec fn CellInputs.opening(self) -> Int {
  if @can_pair() { @before - @front() } else { 0 }
}

spec fn CellInputs.pair(self) -> Int { @opening() + pair_bonus - @growth().abs() }

spec fn CellInputs.merge(self) -> Int {
  @opening_above - (@growth() - @departure.length_ahead).abs() + merge_tag
}

spec fn CellInputs.split(self) -> Int { @opening_left - (@growth() + @arrival.length_ahead).abs() }

spec fn CellInputs.paired(self) -> Int {
  max(@pair(), if @can_pair() { max(@merge(), @split()) + joined_bonus - @tail() } else { 0 })
}

spec fn CellInputs.saving(self) -> Int {
  opaque

  claim result >= @above and result >= @left

  max(in_units(@paired()), max(@above, @left))
}

// No lane overflows, since no event saves more than it would cost to leave unmatched.
spec fn ceiling(diagonal: Int) -> Int { head_start + 8000 * (diagonal + 2) }

const highest_ceiling = max_events + 2
const lowest_opening = -5600

// These are the inputs of a cell on this diagonal, or on an earlier one.
spec fn CellInputs.is_below(self, diagonal: Int) -> Bool {
  @departure.is_tame()
    and @arrival.is_tame()
    and 0 <= @before <= ceiling(diagonal - 2)
    and 0 <= @above <= ceiling(diagonal - 1)
    and 0 <= @left <= ceiling(diagonal - 1)
    and lowest_opening <= @opening_above <= ceiling(diagonal - 3)
    and lowest_opening <= @opening_left <= ceiling(diagonal - 3)
}

// The lanes of one diagonal.
spec data Inputs {
  departures: Loaded,
  arrivals: Loaded,
  reach: Int,
  before: Cells,
  above: Cells,
  left: Cells,
  openings_above: Cells,
  openings_left: Cells,
}

spec fn Inputs.cell(self, k: Int) -> CellInputs {
  require 0 <= k < lanes

  CellInputs {
    departure: @departures.lane(k),
    arrival: @arrivals.lane(k),
    reach: @reach,
    before: @before[k],
    above: @above[k],
    left: @left[k],
    opening_above: @openings_above[k],
    opening_left: @openings_left[k],
  }
}

spec fn Inputs.are_below(self, diagonal: Int) -> Bool {
  every k in 0..lanes { @cell(k).is_below(diagonal) }
}

spec fn Inputs.give(self, savings: Cells, openings: Cells) -> Bool {
  opaque

  every k in 0..lanes {
    savings[k] == @cell(k).saving() and openings[k] == @cell(k).opening()
  }
}

proof fn gives_lane(inputs: Inputs, savings: Cells, openings: Cells, k: Int) {
  require inputs.give(savings, openings), 0 <= k < lanes
  claim savings[k] == inputs.cell(k).saving() and openings[k] == inputs.cell(k).opening()
}

// The frame whose lanes begin at `base` has moved this far along its diagonal.
spec fn is_shifted(before: Cells, after: Cells, base: Int, shift: Int) -> Bool {
  (base == 0 or base == frame_size) and every k in 0..frame_size {
    after[base + k] == if 0 <= k + shift < frame_size { before[base + k + shift] } else { 0 }
  }
}

spec fn are_both_shifted(before: Cells, after: Cells, shift: Int) -> Bool {
  is_shifted(before, after, 0, shift) and is_shifted(before, after, frame_size, shift)
}

spec fn are_between(cells: Cells, low: Int, high: Int) -> Bool {
  every k in 0..lanes { low <= cells[k] <= high }
}

spec fn are_below(diagonal: Int, savings: Cells, left: Cells, openings: Cells) -> Bool {
  are_between(savings, 0, ceiling(diagonal))
    and are_between(left, 0, ceiling(diagonal - 1))
    and are_between(openings, lowest_opening, ceiling(diagonal - 2))
}

spec fn Inputs.go_down(self) -> Bool {
  are_both_shifted(@above, @left, 1) and are_both_shifted(@openings_above, @openings_left, 1)
}

spec fn Inputs.go_right_after(self, down: Inputs) -> Bool {
  are_both_shifted(@left, @above, -1)
    and are_both_shifted(@openings_left, @openings_above, -1)
    and down.give(@left, @openings_left)
    and @before == down.above
    and @departures == down.departures
    and @reach == down.reach
}

proof fn down_is_below(down: Inputs, diagonal: Int) {
  require down.go_down(),
    down.departures.is_tame(),
    down.arrivals.is_tame(),
    0 <= diagonal <= max_events
  require are_below(diagonal, down.above, down.before, down.openings_above)
  claim down.are_below(diagonal + 1) and down.are_below(highest_ceiling)
}

proof fn diagonal_stays_below(inputs: Inputs, diagonal: Int, savings: Cells, openings: Cells) {
  require inputs.are_below(diagonal), inputs.give(savings, openings)
  claim every k in 0..lanes {
    0 <= savings[k] <= ceiling(diagonal) and lowest_opening <= openings[k] <= ceiling(diagonal - 2)
  } by {
    gives_lane(inputs, savings, openings, k)
  }
}

proof fn right_is_below(down: Inputs, right: Inputs, diagonal: Int) {
  require down.are_below(diagonal + 1), right.go_right_after(down), right.arrivals.is_tame()
  require 0 <= diagonal <= max_events
  claim right.are_below(diagonal + 2) and right.are_below(highest_ceiling)

  diagonal_stays_below(down, diagonal + 1, right.left, right.openings_left)
}

proof fn step_stays_below(right: Inputs, diagonal: Int, savings: Cells, openings: Cells) {
  require right.are_below(diagonal + 2), right.give(savings, openings)
  claim are_below(diagonal + 2, savings, right.left, openings)

  diagonal_stays_below(right, diagonal + 2, savings, openings)
}

// A cell's shadows are those of the table's cell, and its inputs miss nothing in the band.
spec fn Half.feeds(self, cell: CellInputs, row: Int, column: Int) -> Bool {
  table = @table
  cell.reach == table.reach * position_scale
    and (not is_in_band(table, row - 1, column) or cell.above >= worth(table, row - 1, column))
    and (not is_in_band(table, row, column - 1) or cell.left >= worth(table, row, column - 1))
    and if table.can_pair(row - 1, column - 1) {
      cell.departure.item() == @origin.scale(table.departures[row - 1])
        and cell.arrival.item() == @origin.scale(table.arrivals[column - 1])
        and cell.before >= worth(table, row - 1, column - 1)
        and (not table.can_pair(row - 2, column - 1)
          or (cell.opening_above >= opening_worth(table, row - 2, column - 1)
            and cell.departure.length_ahead == table.departures[row - 2].length * length_scale))
        and (not table.can_pair(row - 1, column - 2)
          or (cell.opening_left >= opening_worth(table, row - 1, column - 2)
            and cell.arrival.length_ahead == table.arrivals[column - 2].length * length_scale))
    } else {
      true
    }
}

proof fn scaled_costs(
  cell: CellInputs,
  origin: Origin,
  departure: PlainShadow,
  arrival: PlainShadow,
) {
  require cell.departure.item() == origin.scale(departure),
    cell.arrival.item() == origin.scale(arrival)

  spec tail_offset = (arrival.position + arrival.length) - (departure.position + departure.length)
  claim cell.front() == unit * front_cost(departure, arrival)
  claim cell.growth() == length_scale * (arrival.length - departure.length)
  claim cell.tail() == unit * (min(tail_offset.abs(), 1600) / 4)
}

proof fn cell_misses_nothing(half: Half, cell: CellInputs, row: Int, column: Int) {
  spec table = half.table

  require table.is_ordered(),
    is_in_band(table, row, column),
    row + column > 0,
    half.feeds(cell, row, column)

  claim cell.saving() >= worth(table, row, column)
  claim not table.can_pair(row - 1, column - 1)
    or cell.opening() >= opening_worth(table, row - 1, column - 1)

  move = last_band_move(table, row, column)
  band_loses_nothing(table, row, column)
  if table.can_pair(row - 1, column - 1) {
    (departure, arrival) = (table.departures[row - 1], table.arrivals[column - 1])
    scaled_costs(cell, half.origin, departure, arrival)
    prove cell.can_pair()
    if move is :pair {
      prove cell.paired() >= worth(table, row, column)
    } else if move is :merge {
      prove cell.paired() >= worth(table, row, column)
    } else if move is :split {
      prove cell.paired() >= worth(table, row, column)
    }
  }
}

// A frame whose first lane is in row `top` has all of the band's cells on this diagonal.
spec fn spans(table: PlainTable, diagonal: Int, top: Int) -> Bool {
  every row in 0..=table.rows() {
    not is_in_band(table, row, diagonal - row) or top <= row < top + frame_size
  }
}

spec fn lane_of(cells: Cells, base: Int, k: Int) -> Int {
  if 0 <= base + k < lanes { cells[base + k] } else { 0 }
}

spec fn has_cell(
  table: PlainTable,
  row: Int,
  column: Int,
  top: Int,
  base: Int,
  savings: Cells,
  openings: Cells,
) -> Bool {
  top <= row < top + frame_size
    and lane_of(savings, base, row - top) >= worth(table, row, column)
    and (not table.can_pair(row - 1, column - 1)
      or lane_of(openings, base, row - top) >= opening_worth(table, row - 1, column - 1))
}

spec fn has_diagonal(
  table: PlainTable,
  diagonal: Int,
  top: Int,
  base: Int,
  savings: Cells,
  openings: Cells,
) -> Bool {
  every row in 0..=table.rows() {
    not is_in_band(table, row, diagonal - row)
      or has_cell(table, row, diagonal - row, top, base, savings, openings)
  }
}

// It has each cell on this diagonal from which a pair can start.
spec fn has_starts(table: PlainTable, diagonal: Int, top: Int, base: Int, savings: Cells) -> Bool {
  every row in 0..table.rows() {
    not table.can_pair(row, diagonal - row)
      or (top <= row < top + frame_size
        and lane_of(savings, base, row - top) >= worth(table, row, diagonal - row))
  }
}

spec fn Half.has_finished(self, base: Int, savings: Cells) -> Bool {
  any k in 0..frame_size {
    lane_of(savings, base, k) >= head_start + unit * @most_saved()
  }
}

spec fn Half.top_of(self, frame: Frame) -> Int { frame.departure - @first_departure }

spec fn Half.diagonal_of(self, frame: Frame) -> Int {
  @top_of(frame) + @first_arrival - frame.arrival
}

spec fn Half.is_followed(
  self,
  frame: Frame,
  base: Int,
  savings: Cells,
  left: Cells,
  openings: Cells,
) -> Bool {
  opaque

  (diagonal, top) = (@diagonal_of(frame), @top_of(frame))
  diagonal >= 0
    and (base == 0 or base == frame_size)
    and has_diagonal(@table, diagonal, top, base, savings, openings)
    and has_starts(@table, diagonal - 1, top, base, left)
    and (diagonal <= @events() or @has_finished(base, savings))
}

// The frame will span the band through its next step.
spec fn Half.has_room(self, frame: Frame) -> Bool {
  opaque

  (diagonal, top) = (@diagonal_of(frame), @top_of(frame))
  spans(@table, diagonal + 1, top + 1) and spans(@table, diagonal + 2, top + 1)
}

proof fn ends_in_frame(
  half: Half,
  frame: Frame,
  base: Int,
  savings: Cells,
  left: Cells,
  openings: Cells,
) {
  require half.is_followed(frame, base, savings, left, openings),
    half.diagonal_of(frame) >= half.events()
  claim half.has_finished(base, savings)
}

spec fn are_covering(items: [PlainShadow], reach: Int, frame: Frame) -> Bool {
  looks_late(items, reach, frame.departure, frame.arrival)
    and looks_early(items, reach, frame.departure + frame_size, frame.arrival + frame_size - 1)
}

spec fn Half.may_shift(self, items: [PlainShadow], reach: Int, frame: Frame, shift: Int) -> Bool {
  (departure, arrival) = (frame.departure + shift, frame.arrival + shift)
  if @diagonal_of(frame) >= @rows + @columns { return shift == 0 }
  shift.abs() <= 1
    and looks_late(items, reach, departure, arrival)
    and looks_early(items, reach, departure + frame_size, arrival + frame_size - 1)
    and (shift >= 0
      or looks_early(
        items,
        reach,
        frame.departure + frame_size - 2,
        frame.arrival + frame_size - 1,
      ))
}

spec fn lanes_cover(departures: Loaded, arrivals: Loaded, reach: Int, base: Int) -> Bool {
  last = base + frame_size - 1
  0 <= base <= lanes - frame_size
    and is_item_late(departures.lane(base).item(), arrivals.lane(base).item(), reach)
    and is_item_early(departures.lane(last).item(), arrivals.lane(last).item(), reach)
}

// Until its half's last cell, a frame is never far into the padding.
proof fn stays_near(half: Half, frame: Frame, base: Int, state: [Cells; 3]) {
  require half.table.is_ordered(), half.is_followed(frame, base, state[0], state[1], state[2])
  require half.diagonal_of(frame) <= half.events()

  spec top = half.top_of(frame)
  claim -frame_size < top <= half.table.rows()
  claim 0 <= half.diagonal_of(frame) - top < half.table.columns() + frame_size

  crosses_each_diagonal(half.table, half.diagonal_of(frame))
}

proof fn lanes_cover_the_band(
  half: Half,
  items: [PlainShadow],
  reach: Int,
  frame: Frame,
  base: Int,
  departures: Loaded,
  arrivals: Loaded,
  state: [Cells; 3],
) {
  require half.is_ready(items, reach), half.is_followed(frame, base, state[0], state[1], state[2])
  require departures.is_from(items, base, frame.departure, -1),
    arrivals.is_from(items, base, frame.arrival, 1)
  require lanes_cover(departures, arrivals, reach, base)
  claim half.has_room(frame)

  (i, j) = (half.top_of(frame), half.first_arrival - frame.arrival)
  if half.diagonal_of(frame) < half.events() {
    stays_near(half, frame, base, state)
    late_bounds_the_band(half, items, reach, i, j)
    early_bounds_the_band(half, items, reach, i + 7, j - 7)
  }
}

proof fn shift_keeps_cells(
  table: PlainTable,
  diagonal: Int,
  top: Int,
  shift: Int,
  base: Int,
  state: [Cells; 3],
  moved: [Cells; 3],
) {
  require table.is_ordered(), spans(table, diagonal, top + shift)
  require every n in 0..3 { is_shifted(state[n], moved[n], base, shift) }
  require has_diagonal(table, diagonal, top, base, state[0], state[2]),
    has_starts(table, diagonal - 1, top, base, state[1])
  claim has_diagonal(table, diagonal, top + shift, base, moved[0], moved[2])
  claim has_starts(table, diagonal - 1, top + shift, base, moved[1])
}

proof fn shift_follows(
  half: Half,
  items: [PlainShadow],
  reach: Int,
  frame: Frame,
  shift: Int,
  shifted_frame: Frame,
  base: Int,
  state: [Cells; 3],
  moved: [Cells; 3],
) {
  require half.is_ready(items, reach), half.is_followed(frame, base, state[0], state[1], state[2])
  require half.may_shift(items, reach, frame, shift),
    every n in 0..3 { is_shifted(state[n], moved[n], base, shift) }
  require shifted_frame.departure == frame.departure + shift,
    shifted_frame.arrival == frame.arrival + shift
  claim half.is_followed(shifted_frame, base, moved[0], moved[1], moved[2])
    and half.has_room(shifted_frame)

  (diagonal, i, j) =
    (half.diagonal_of(frame), half.top_of(frame), half.first_arrival - frame.arrival)
  if diagonal < half.events() {
    stays_near(half, frame, base, state)
    late_bounds_the_band(half, items, reach, i + shift, j - shift)
    early_bounds_the_band(half, items, reach, i + shift + 8, j - shift - 7)
    if shift < 0 { early_bounds_the_band(half, items, reach, i + 6, j - 7) }
  }

  shift_keeps_cells(half.table, diagonal, i, shift, base, state, moved)
}

// The inputs are for a frame on this diagonal whose first lane is in row `top`. The diagonal before
// it is in `above` as if that began a row higher, and in `left` as if it began in the same row.
spec fn Half.is_loaded(
  self,
  items: [PlainShadow],
  inputs: Inputs,
  diagonal: Int,
  top: Int,
  base: Int,
) -> Bool {
  @is_ready(items, inputs.reach)
    and (base == 0 or base == frame_size)
    and inputs.departures.is_from(items, base, @first_departure + top - 1, -1)
    and inputs.arrivals.is_from(items, base, @first_arrival - (diagonal - top - 1), 1)
}

// The lanes hold the cells above and to the left of this one, where those are in the band.
spec fn has_neighbors(
  table: PlainTable,
  inputs: Inputs,
  row: Int,
  column: Int,
  top: Int,
  base: Int,
) -> Bool {
  (not is_in_band(table, row - 1, column)
      or has_cell(table, row - 1, column, top - 1, base, inputs.above, inputs.openings_above))
    and (not is_in_band(table, row, column - 1)
      or has_cell(table, row, column - 1, top, base, inputs.left, inputs.openings_left))
}

proof fn lane_misses_nothing(
  half: Half,
  items: [PlainShadow],
  inputs: Inputs,
  row: Int,
  column: Int,
  top: Int,
  base: Int,
  savings: Cells,
  openings: Cells,
) {
  spec table = half.table

  require half.is_loaded(items, inputs, row + column, top, base), inputs.give(savings, openings)
  require is_in_band(table, row, column), row + column > 0, top <= row < top + frame_size
  require has_neighbors(table, inputs, row, column, top, base)
  require has_starts(table, row + column - 2, top - 1, base, inputs.before)

  claim has_cell(table, row, column, top, base, savings, openings)

  k = row - top
  if table.can_pair(row - 1, column - 1) { has_items(half, items, row - 2, column - 2) }

  cell_misses_nothing(half, inputs.cell(base + k), row, column)
}

proof fn down_misses_nothing(
  half: Half,
  items: [PlainShadow],
  down: Inputs,
  diagonal: Int,
  top: Int,
  base: Int,
  savings: Cells,
  openings: Cells,
) {
  spec table = half.table

  require half.is_loaded(items, down, diagonal + 1, top + 1, base),
    down.give(savings, openings),
    diagonal >= 0
  require is_shifted(down.above, down.left, base, 1),
    is_shifted(down.openings_above, down.openings_left, base, 1)
  require has_diagonal(table, diagonal, top, base, down.above, down.openings_above)
  require has_starts(table, diagonal - 1, top, base, down.before),
    spans(table, diagonal + 1, top + 1)

  claim every row in 0..=table.rows() {
    not is_in_band(table, row, diagonal + 1 - row)
      or has_cell(table, row, diagonal + 1 - row, top + 1, base, savings, openings)
  } by {
    lane_misses_nothing(
      half,
      items,
      down,
      row,
      diagonal + 1 - row,
      top + 1,
      base,
      savings,
      openings,
    )
  }
}

proof fn right_misses_nothing(
  half: Half,
  items: [PlainShadow],
  right: Inputs,
  diagonal: Int,
  top: Int,
  base: Int,
  savings: Cells,
  openings: Cells,
) {
  spec table = half.table

  require half.is_loaded(items, right, diagonal + 1, top, base),
    right.give(savings, openings),
    diagonal >= 0
  require is_shifted(right.left, right.above, base, -1),
    is_shifted(right.openings_left, right.openings_above, base, -1)
  require has_diagonal(table, diagonal, top, base, right.left, right.openings_left)
  require has_starts(table, diagonal - 1, top - 1, base, right.before),
    spans(table, diagonal + 1, top)

  claim every row in 0..=table.rows() {
    not is_in_band(table, row, diagonal + 1 - row)
      or has_cell(table, row, diagonal + 1 - row, top, base, savings, openings)
  } by {
    lane_misses_nothing(half, items, right, row, diagonal + 1 - row, top, base, savings, openings)
  }
}

proof fn cells_are_starts(
  table: PlainTable,
  diagonal: Int,
  top: Int,
  base: Int,
  savings: Cells,
  openings: Cells,
) {
  require table.is_ordered(), has_diagonal(table, diagonal, top, base, savings, openings)
  claim has_starts(table, diagonal, top, base, savings)
}

proof fn step_follows(
  half: Half,
  items: [PlainShadow],
  frame: Frame,
  next: Frame,
  base: Int,
  down: Inputs,
  right: Inputs,
  savings: Cells,
  openings: Cells,
) {
  require half.is_ready(items, down.reach), half.has_room(frame)
  require half.is_followed(frame, base, down.above, down.before, down.openings_above)
  require down.go_down(), right.go_right_after(down), right.give(savings, openings)
  require down.departures.is_from(items, base, frame.departure, -1)
  require down.arrivals.is_from(items, base, frame.arrival + 1, 1)
  require right.arrivals.is_from(items, base, frame.arrival, 1)
  require next.departure == frame.departure + 1, next.arrival == frame.arrival - 1
  claim half.is_followed(next, base, savings, right.left, openings)

  (table, diagonal, top) = (half.table, half.diagonal_of(frame), half.top_of(frame))
  unfold half.is_followed(frame, base, down.above, down.before, down.openings_above)
  down_misses_nothing(half, items, down, diagonal, top, base, right.left, right.openings_left)
  right_misses_nothing(half, items, right, diagonal + 1, top + 1, base, savings, openings)
  cells_are_starts(table, diagonal + 1, top + 1, base, right.left, right.openings_left)
}
