// A path of possible entries never costs less than the plain table's last cell.
part of alignment

spec fn is_priced_pair(table: PlainTable, departure: Int, arrival: Int, cost: Int) -> Bool {
  table.can_pair(departure, arrival) and cost == table.cost(:pair, departure + 1, arrival + 1)
}

proof fn pair_cost_is_plain(
  departure: PlainShadow,
  arrival: PlainShadow,
  growth: i32,
  gap_error: i32,
  offset: i32,
) {
  require departure.is_in_range(), arrival.is_in_range(), Int(offset).abs() <= 1_000_000_000
  require growth == arrival.length - departure.length, gap_error == arrival.gap - departure.gap
  require offset == arrival.position - departure.position
  claim pair_cost(growth, gap_error, offset) == match_cost(departure, arrival)

  unfold match_cost(departure, arrival)
}

// `costs` are those of the first `count` spans.
spec fn are_measured(spans: [Span], count: Int, costs: [i32], table: PlainTable) -> Bool {
  0 <= count <= spans.size
    and are_priced(spans[..count], costs, table)
    and table.cheapest(departures_before(spans, count), arrivals_before(spans, count))
      <= cost_of_entries(spans[..count], costs)
}

proof fn nothing_is_measured(spans: [Span], table: PlainTable) {
  claim are_measured(spans, 0, [], table)

  starts_at_zero(table)
}

proof fn pairs_add_up(span: Span, costs: [i32], first: Int, table: PlainTable, count: Int) {
  require span.move is :pair, span.is_priced(costs, first, table)
  require 0 <= count <= span.count, 0 <= first <= costs.size - count
  claim table.cheapest(span.departure + count, span.arrival + count) + costs[..first].sum()
    <= table.cheapest(span.departure, span.arrival) + costs[..first + count].sum()

  if count > 0 {
    pairs_add_up(span, costs, first, table, count - 1)
    prove is_priced_pair(
      table,
      span.departure + count - 1,
      span.arrival + count - 1,
      costs[first + count - 1],
    )
    no_move_is_cheaper(table, :pair, span.departure + count, span.arrival + count)
  }
}

proof fn one_more_is_priced(
  spans: [Span],
  span: Span,
  before: [i32],
  costs: [i32],
  table: PlainTable,
) {
  require are_priced(spans, before, table), before.is_prefix_of(costs)
  require costs.size == before.size + span.pairings(), span.is_priced(costs, before.size, table)
  claim are_priced(spans + [span], costs, table)

  unfold are_priced(spans, before, table)
  prove every s in 0..spans.size { spans[s].is_priced(costs, pairings_in(spans[..s]), table) }
  prove every s in 0..=spans.size { (spans + [span])[..s] == spans[..s] }
  unfold are_priced(spans + [span], costs, table)
}

proof fn one_more_is_measured(
  spans: [Span],
  at: Int,
  before: [i32],
  costs: [i32],
  table: PlainTable,
) {
  require at < spans.size, are_measured(spans, at, before, table), before.is_prefix_of(costs)
  require is_path(spans, table.rows(), table.columns())

  spec span = spans[at]

  require costs.size == before.size + span.pairings(), span.is_priced(costs, before.size, table)

  claim are_measured(spans, at + 1, costs, table)

  one_more_is_priced(spans[..at], span, before, costs, table)
  prove spans[..at + 1] == spans[..at] + [span]
  prove costs[..before.size] == before
  if span.move is :pair {
    pairs_add_up(span, costs, before.size, table, span.count)
  } else {
    prove table.allows(span.move, span.departure_end(), span.arrival_end())
    no_move_is_cheaper(table, span.move, span.departure_end(), span.arrival_end())
    prove span.pairings() == 0 or costs == before + [costs[before.size]]
  }
}

proof fn priced_span_goes_forward(
  span: Span,
  costs: [i32],
  first: Int,
  departures: Shadows,
  arrivals: Shadows,
  reach: Int,
) {
  require span.is_priced(costs, first, plain_table(departures, arrivals, reach))
  claim goes_forward(span, departures, arrivals)
}
