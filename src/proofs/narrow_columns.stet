// Where each half's shadows are in the columns, and what the padding around them looks like.
part of narrow_band

// One item of each column, which is a scaled shadow or padding.
spec fn item_of(time: i32, position: i32, gap: i32, length: i32) -> PlainShadow {
  PlainShadow { time, position, gap, length }
}

spec fn Columns.items(self) -> [PlainShadow] {
  opaque

  claim result.size == @times.size
  claim every at in 0..result.size {
    result[at] == item_of(@times[at], @positions[at], @gaps[at], @lengths[at])
  }

  range_list(0, @times.size).map(at => item_of(@times[at], @positions[at], @gaps[at], @lengths[at]))
}

spec fn View.items(self) -> [PlainShadow] {
  opaque

  claim result.size == @times.size
  claim every at in 0..result.size {
    result[at] == item_of(@times[at], @positions[at], @gaps[at], @lengths[at])
  }

  range_list(0, @times.size).map(at => item_of(@times[at], @positions[at], @gaps[at], @lengths[at]))
}

spec fn differ_only_in(before: [PlainShadow], after: [PlainShadow], start: Int, end: Int) -> Bool {
  after.size == before.size
    and end <= after.size
    and every at in 0..after.size { start <= at < end or after[at] == before[at] }
}

// No difference between two such items wraps in a lane.
spec fn is_tame(item: PlainShadow) -> Bool {
  -2 * padding_distance <= item.position <= max_extent + 2 * padding_distance
    and 0 <= item.gap <= 5000 * gap_scale
    and 0 <= item.length <= 100_000 * length_scale
}

spec fn are_tame(items: [PlainShadow]) -> Bool {
  every at in 0..items.size { is_tame(items[at]) }
}

spec fn Origin.scale(self, shadow: PlainShadow) -> PlainShadow {
  PlainShadow {
    time: shadow.time - @time,
    position: (shadow.position - @position) * position_scale,
    gap: shadow.gap * gap_scale,
    length: shadow.length * length_scale,
  }
}

spec fn Origin.has_room_for(self, shadow: PlainShadow) -> Bool {
  shadow.is_in_range()
    and 0 <= @scale(shadow).time < max_extent
    and 0 <= @scale(shadow).position < max_extent
}

spec fn Origin.suits(self, shadows: [PlainShadow]) -> Bool {
  every i in 0..shadows.size { @has_room_for(shadows[i]) }
}

// The item at `at` stands for one of the shadows, or for the padding before or after them.
spec fn Half.has_item(
  self,
  items: [PlainShadow],
  at: Int,
  shadows: [PlainShadow],
  index: Int,
  distance: Int,
) -> Bool {
  if not 0 <= at < items.size { return false }
  if 0 <= index < shadows.size {
    return items[at] == @origin.scale(shadows[index]) and @origin.has_room_for(shadows[index])
  }

  padding = if index < 0 { -distance } else { max_extent + distance }
  items[at].time == padding and items[at].position == padding
}

spec fn Half.has_departure(self, items: [PlainShadow], i: Int) -> Bool {
  @has_item(items, @first_departure + i, @table.departures, i, padding_distance)
}

spec fn Half.has_arrival(self, items: [PlainShadow], j: Int) -> Bool {
  @has_item(items, @first_arrival - j, @table.arrivals, j, 2 * padding_distance)
}

spec fn Half.is_laid_out(self, items: [PlainShadow]) -> Bool {
  opaque

  @rows == @table.rows()
    and @columns == @table.columns()
    and (every i in -lanes..@rows + lanes { @has_departure(items, i) })
    and every j in -lanes..@columns + lanes { @has_arrival(items, j) }
}

proof fn stays_laid_out(
  half: Half,
  before: [PlainShadow],
  after: [PlainShadow],
  start: Int,
  end: Int,
) {
  require half.is_laid_out(before), differ_only_in(before, after, start, end)
  require half.first_departure + half.rows <= half.first_arrival, half.first_arrival + lanes < start
  claim half.is_laid_out(after)
}

spec fn Half.is_ready(self, items: [PlainShadow], reach: Int) -> Bool {
  @is_laid_out(items)
    and @table.is_ordered()
    and reach == @table.reach * position_scale
    and 0 <= @table.reach <= max_reach
}

proof fn has_items(half: Half, items: [PlainShadow], i: Int, j: Int) {
  require half.is_laid_out(items)
  claim half.rows == half.table.rows() and half.columns == half.table.columns()
  claim if -lanes <= i < half.rows + lanes { half.has_departure(items, i) }
  claim if -lanes <= j < half.columns + lanes { half.has_arrival(items, j) }
}

// The frame whose lanes begin at `base` was loaded from item `at` on.
spec fn Loaded.is_from(self, items: [PlainShadow], base: Int, at: Int, ahead: Int) -> Bool {
  opaque

  0 <= base <= lanes - frame_size
    and 0 < at < items.size - frame_size
    and ahead.abs() == 1
    and every k in 0..frame_size {
      @lane(base + k).item() == items[at + k]
        and @lengths_ahead[base + k] == items[at + k + ahead].length
    }
}

spec fn Lane.item(self) -> PlainShadow { item_of(@time, @position, @gap, @length) }

spec fn Lane.is_tame(self) -> Bool {
  is_tame(@item()) and 0 <= @length_ahead <= 100_000 * length_scale
}

spec fn Loaded.is_tame(self) -> Bool {
  every k in 0..lanes { @lane(k).is_tame() }
}

spec fn is_item_early(departure: PlainShadow, arrival: PlainShadow, reach: Int) -> Bool {
  departure.position - arrival.position > reach or arrival.time <= departure.time
}

spec fn is_item_late(departure: PlainShadow, arrival: PlainShadow, reach: Int) -> Bool {
  arrival.position - departure.position > reach and arrival.time > departure.time
}

spec fn looks_early(items: [PlainShadow], reach: Int, departure: Int, arrival: Int) -> Bool {
  0 <= departure < items.size
    and 0 <= arrival < items.size
    and is_item_early(items[departure], items[arrival], reach)
}

spec fn looks_late(items: [PlainShadow], reach: Int, departure: Int, arrival: Int) -> Bool {
  0 <= departure < items.size
    and 0 <= arrival < items.size
    and is_item_late(items[departure], items[arrival], reach)
}

spec fn Half.is_near(self, i: Int, j: Int) -> Bool {
  -lanes <= i < @table.rows() + lanes and -lanes <= j < @table.columns() + lanes
}

// The band has no cell above and to the right of a pair that looks late, even in the padding.
proof fn late_bounds_the_band(half: Half, items: [PlainShadow], reach: Int, i: Int, j: Int) {
  require half.is_ready(items, reach), half.is_near(i, j)
  require looks_late(items, reach, half.first_departure + i, half.first_arrival - j)
  claim every row in 0..i + 1 {
    every column in j + 1..half.table.columns() + 1 { not is_in_band(half.table, row, column) }
  }
}

// Nor has it any below and to the left of one that looks early.
proof fn early_bounds_the_band(half: Half, items: [PlainShadow], reach: Int, i: Int, j: Int) {
  require half.is_ready(items, reach), half.is_near(i, j)
  require looks_early(items, reach, half.first_departure + i, half.first_arrival - j)
  claim every row in i + 1..half.table.rows() + 1 {
    every column in 0..j + 1 { not is_in_band(half.table, row, column) }
  }
}
