// A path of possible entries never costs less than the plain table's last cell.
part of alignment

spec fn is_priced_pair(table: PlainTable, departure: Int, arrival: Int, cost: Int) -> Bool {
  table.can_pair(departure, arrival) and cost == table.cost(:pair, departure + 1, arrival + 1)
}

proof fn pair_cost_is_plain(
  departure: PlainShadow,
  arrival: PlainShadow,
  growth: i32,
  gap_error: i32,
  offset: i32,
) {
  require departure.is_in_range(), arrival.is_in_range(), Int(offset).abs() <= 1_000_000_000
  require growth == arrival.length - departure.length, gap_error == arrival.gap - departure.gap
  require offset == arrival.position - departure.position
  claim pair_cost(growth, gap_error, offset) == match_cost(departure, arrival)
}

// `costs` are those of the first `count` spans.
spec fn are_measured(spans: [Span], count: Int, costs: [i32], table: PlainTable) -> Bool {
  0 <= count <= spans.size
    and are_priced(spans[..count], costs, table)
    and table.cheapest(departures_before(spans, count), arrivals_before(spans, count))
      <= cost_of_entries(spans[..count], costs)
}

proof fn pairs_add_up(span: Span, costs: [i32], first: Int, table: PlainTable, count: Int) {
  require span.move is :pair, span.is_priced(costs, first, table)
  require 0 <= count <= span.count, 0 <= first <= costs.size - count
  claim table.cheapest(span.departure + count, span.arrival + count) + costs[..first].sum()
    <= table.cheapest(span.departure, span.arrival) + costs[..first + count].sum()

  if count > 0 { pairs_add_up(span, costs, first, table, count - 1) }
}

proof fn one_more_is_priced(
  spans: [Span],
  span: Span,
  before: [i32],
  costs: [i32],
  table: PlainTable,
) {
  require are_priced(spans, before, table), before.is_prefix_of(costs)
  require costs.size == before.size + span.pairings(), span.is_priced(costs, before.size, table)
  claim are_priced(spans + [span], costs, table)
}

proof fn one_more_is_measured(
  spans: [Span],
  at: Int,
  before: [i32],
  costs: [i32],
  table: PlainTable,
) {
  require at < spans.size, are_measured(spans, at, before, table), before.is_prefix_of(costs)
  require is_path(spans, table.rows(), table.columns())

  spec span = spans[at]

  require costs.size == before.size + span.pairings(), span.is_priced(costs, before.size, table)

  claim are_measured(spans, at + 1, costs, table)

  one_more_is_priced(spans[..at], span, before, costs, table)
  if span.move is :pair { pairs_add_up(span, costs, before.size, table, span.count) }
}
