// The part of a table that's settled stays so, and has no departure that's set aside.
part of section

pub proof fn settled_rows_are_paired(section: Section) {
  spec paired = section.paired_table()
  claim settled(section.table()).is_part_of(paired, 0, 0) and paired.is_ordered()
  claim paired.rows() == section.last_row() and paired.columns() == section.to.events.size

  prove not section.is_late(settled(section.table()).rows() - 1)
  table_is_ordered(section)
}

pub proof fn settled_rows_stay(table: PlainTable, larger: PlainTable) {
  require table.is_part_of(larger, 0, 0), larger.is_ordered()
  claim settled(table).is_part_of(settled(larger), 0, 0)
}

pub proof fn early_arrivals_stay(
  early: EarlyArrivals,
  from: Sensor,
  to: Sensor,
  later_from: Sensor,
  later_to: Sensor,
  tolerance: Int,
) {
  require later_from.adds_to(from), later_to.adds_to(to), early.are_of(from, to, tolerance)
  require from.events.size > 0, early.count < to.events.size
  claim early.are_of(later_from, later_to, tolerance)
}
