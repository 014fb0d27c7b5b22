// How long a wait can be, and when there is none.
part of handover

// A wait is part of what the next belt moved, so it can't put a bag behind the one after it.
pub proof fn wait_is_in_range(from: Belt, to: Belt, blocked: Int, cleared: Int) {
  require are_an_events_times(blocked, cleared)
  claim 0 <= wait_in_beam(from, to, blocked, cleared) <= to.reading(cleared) - to.reading(blocked)

  readings_are_close(to, blocked, cleared)
}

proof fn no_wait_at_steady_speeds(from: Belt, to: Belt, blocked: Int, cleared: Int) {
  require blocked < cleared, from.is_steady(blocked, cleared), to.is_steady(blocked, cleared)
  claim wait_in_beam(from, to, blocked, cleared) == 0

  runs_steadily(from, blocked, cleared)
  runs_steadily(to, blocked, cleared)
}
