// What a log's runs have to do with the events that were added to it.
part of event_log

spec fn leads(before: Logged, step: Step, after: Logged) -> Bool {
  after.blocked == before.cleared + time_clear(step)
    and after.cleared == after.blocked + time_blocked(step)
    and after.line == before.line + lines_passed(step)
}

// The steps lead from `events[first]` through the events that follow it.
spec fn lead_through(steps: [Step], events: [Logged], first: Int) -> Bool {
  steps.size <= max_steps
    and 0 <= first < events.size - steps.size
    and every k in 0..steps.size { leads(events[first + k], steps[k], events[first + k + 1]) }
}

spec fn Run.index_end(self) -> Int { @index + 1 + @steps.size }

spec fn Run.holds(self, history: [Logged]) -> Bool {
  lead_through(@steps, history, @index)
    and history[@index] == @first.logged()
    and history[@index + @steps.size].cleared == @end.units
}

spec fn is_last_run(first: Event, end: Int, steps: [Step], history: [Logged], index: Int) -> Bool {
  lead_through(steps, history, index)
    and history.size == index + 1 + steps.size
    and history[index] == first.logged()
    and history[history.size - 1].cleared == end
}

spec fn is_moved(run: Run, moved: Run, events: Int, lines: Int) -> Bool {
  moved.index == run.index + events
    and moved.first.logged() == Logged { ..run.first.logged(), line: run.first.line + lines }
    and moved.end == run.end
    and moved.steps == run.steps
}

spec fn in_order_between(events: [Logged], first: Int, end: Int) -> Bool {
  0 <= first
    and end <= events.size
    and every i in first + 1..end { events[i - 1].cleared <= events[i].blocked }
}

proof fn runs_are_sorted(log: EventLog, earlier: Int, later: Int) {
  require 0 <= earlier <= later < log.runs.size
  claim log.runs[earlier].index <= log.runs[later].index

  if earlier < later { runs_are_sorted(log, earlier, later - 1) }
}
