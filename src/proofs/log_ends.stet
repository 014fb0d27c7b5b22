// A section allows for any cut. The part of its table that's settled stays so, and has no departure
// that's set aside.
part of section

proof fn ends_allow_for_cuts(section: Section, sensors: [Sensor], first: Size, last: Size) {
  spec (from, to, tolerance) = (section.from, section.to, section.tolerance)

  require section.ends.earliest_front
    == to.belt.reading(first) + to.position.units - from.position.units + tolerance
  require section.ends.latest_tail == to.belt.reading(last) - tolerance
  require every start: Size {
    every end: Size {
      if could_be_cut_to(sensors, start, end) { first >= start and last <= end }
    }
  }

  claim section.allows_for_cuts(sensors)

  prove every start in 0..=first { to.belt.reading(start) <= to.belt.reading(first) } by {
    runs_forward(to.belt, start, first)
  }

  prove every end in last..=1 << 56 { to.belt.reading(last) <= to.belt.reading(end) } by {
    runs_forward(to.belt, last, end)
  }
}

pub proof fn settled_rows_are_paired(section: Section) {
  spec paired = section.paired_table()
  claim settled(section.table()).is_part_of(paired, 0, 0) and paired.is_ordered()
  claim paired.rows() == section.last_row() and paired.columns() == section.to.events.size

  prove not section.can_set_aside_departure(settled(section.table()).rows() - 1)
  table_is_ordered(section)
}

pub proof fn settled_rows_stay(table: PlainTable, larger: PlainTable) {
  require table.is_part_of(larger, 0, 0), larger.is_ordered()
  claim settled(table).is_part_of(settled(larger), 0, 0)
}

pub proof fn set_aside_arrivals_stay(
  set_aside: SetAsideArrivals,
  from: Sensor,
  to: Sensor,
  later_from: Sensor,
  later_to: Sensor,
  tolerance: Int,
) {
  require later_from.adds_to(from), later_to.adds_to(to), set_aside.are_of(from, to, tolerance)
  require from.events.size > 0, set_aside.count < to.events.size
  claim set_aside.are_of(later_from, later_to, tolerance)
}
