// One sensor's events, packed into about four bytes each. Times are in milliseconds, except in an
// Event.
part proofs/event_log

import ./search { count_leading }
import ./units { Seconds, Time }

// One time that a beam was blocked. It's known by its line in the events file.
pub data Event { blocked: Time, cleared: Time, line: Size } where blocked < cleared

// An event as it was added to a log, for claims to name.
pub spec data Logged { blocked: Int, cleared: Int, line: Int }

pub spec fn Event.logged(self) -> Logged {
  Logged { blocked: @blocked.units, cleared: @cleared.units, line: @line }
}

pub spec fn are_an_events_times(blocked: Int, cleared: Int) -> Bool {
  0 <= blocked < cleared <= 10_000_000_000_000
}

// Each event from `first` on clears before the next one blocks the beam.
pub spec fn in_order_from(events: [Logged], first: Int) -> Bool {
  every i in max(first, 0) + 1..events.size { events[i - 1].cleared <= events[i].blocked }
}

// A step leads from one event to the next. From its lowest bits up, it holds how long the beam was
// clear, how long it was then blocked, and how many lines further on the event is.
const clear_bits = 13
const blocked_bits = 12
const line_bits = 7

type Step = u32

inline fn time_clear(step: Step) -> u32 { step & ((1 << clear_bits) - 1) }

inline fn time_blocked(step: Step) -> u32 { (step >> clear_bits) & ((1 << blocked_bits) - 1) }

inline fn lines_passed(step: Step) -> u32 { step >> (clear_bits + blocked_bits) }

inline fn fit_in_a_step(clear_for: u64, blocked_for: u64, lines: u64) -> Bool {
  claim result
    == (clear_for < 1 << clear_bits and blocked_for < 1 << blocked_bits and lines < 1 << line_bits)

  (clear_for >> clear_bits) | (blocked_for >> blocked_bits) | (lines >> line_bits) == 0
}

inline fn step_of(clear_for: u64, blocked_for: u64, lines: u64) -> Step {
  proved require fit_in_a_step(clear_for, blocked_for, lines)
  claim time_clear(result) == clear_for
  claim time_blocked(result) == blocked_for
  claim lines_passed(result) == lines

  u32.wrap(clear_for | ((blocked_for | (lines <<% blocked_bits)) <<% clear_bits))
}

// An event that's too far from the one before it for a step begins a new run. So does one that
// would give a run more steps than this, which limits the work of finding an event by its index.
const max_steps = 511

// The steps in a vector, or in a line of the cache.
const lanes = 16

// Event number `index` and those that follow it, of which the last clears at `end`.
type Run { index: Size, first: Event, end: Time, steps: List<Step> }

// Runs lie apart in memory, so the processor can't guess which one's steps are about to be read.
inline fn Run.prefetch(self, steps: Int) {
  for at in 0..steps by lanes { @steps.prefetch(at) }
}

// An Event's numbers, with nothing to check.
pub data Sighting { blocked: Int, cleared: Int, line: Int }

pub spec fn Sighting.logged(self) -> Logged {
  Logged { blocked: @blocked, cleared: @cleared, line: @line }
}

// `index` is among all of the log's events. A run has too few steps for the sums to wrap.
simd fn Run.sighting(self, index: Int, _history: ProofOnly<List<Logged>>) -> Sighting {
  proved require @holds(_history)
  claim @index <= index < @index_end() and result.logged() == _history[index]
  claim 0 <= result.line <= 1 << 57

  steps = @steps[..index - @index]
  last = steps.last() else return Sighting {
    blocked: @first.blocked.units,
    cleared: @first.cleared.units,
    line: @first.line,
  }

  var time: u32 = 0, lines: u32 = 0
  for _done, step in steps {
    invariant time <= _done << 14 and lines <= _done << 7
    invariant _history[@index + _done].cleared == @first.cleared.units + time

    time = time +% time_clear(step) +% time_blocked(step)
    lines = lines +% lines_passed(step)
  }

  cleared = @first.cleared.units + time
  Sighting { blocked: cleared - time_blocked(last), cleared, line: @first.line + lines }
}

fn Sighting.event(self) -> Event {
  Event { blocked: Seconds.units(@blocked), cleared: Seconds.units(@cleared), line: @line }
}

// `history` has every event that was added. Like `size` and the first event's times, it still
// counts those that have been forgotten. When the whole log begins and ends depends on every
// sensor.
pub type EventLog {
  runs: List<Run>,
  pub readonly size: Size,
  pub readonly first_blocked: Time? = none,
  pub readonly first_cleared: Time? = none,
  pub readonly history: ProofOnly<List<Logged>> = proof_only([]),
}
  claim @history.size == @size
  claim if @first_blocked is some(time) {
    @size > 0 and time.units == @history[0].blocked
  } else {
    @size == 0
  }
  claim if @first_cleared is some(time) {
    @size > 0 and time.units == @history[0].cleared
  } else {
    @size == 0
  }
  claim every event in @history { are_an_events_times(event.blocked, event.cleared) }
  claim every run in @runs { run.holds(@history) }
  claim every r in 1..@runs.size { @runs[r].index == @runs[r - 1].index_end() }
  claim @size == if @runs.size == 0 { 0 } else { @runs[@runs.size - 1].index_end() }

// The number of events that have been forgotten.
pub spec fn EventLog.forgotten(self) -> Int {
  claim 0 <= result <= max(@size - 1, 0)

  if @runs.size == 0 { 0 } else { @runs[0].index }
}

pub fn EventLog.first_remembered(self) -> Size {
  claim result == @forgotten()

  @runs.first()?.index else 0
}

pub fn EventLog.is_whole(self) -> Bool {
  claim result == (@forgotten() == 0)

  @first_remembered() == 0
}

// Events come out of a log as they went in.
pub proof fn events_read_back(events: [Event]) {
  claim if EventLog.new(events) returns log {
    if log.events() returns unpacked { unpacked == events }
  }
}

pub fn EventLog.new(events: [Event] = []) -> EventLog {
  claim result.size == events.size and result.forgotten() == 0
  claim every i in 0..events.size { result.history[i] == events[i].logged() }

  var packer = Packer.new()
  for event in events {
    packer.add(event.blocked.units, event.cleared.units, event.line)
  }

  packer.finish()
}

pub spec fn moved_down(events: [Logged], lines: Int) -> [Logged] {
  events.map(event => Logged { ..event, line: event.line + lines })
}

// Adds the events of a later part of the file, whose lines were counted from `lines_before`.
pub fn EventLog.append(edit self, take later: EventLog, lines_before: Size) {
  proved require later.forgotten() == 0
  claim @history == old @history + moved_down((old later).history, lines_before)
  claim @forgotten() == (old self).forgotten()

  spec history = @history + moved_down(later.history, lines_before)
  spec unmoved = later.runs
  var EventLog { runs, size, first_blocked, first_cleared, .. } = take later
  for _done, edit run in runs {
    invariant every r in 0.._done { is_moved(unmoved[r], runs[r], @size, lines_before) }

    run.index += @size
    run.first.line += lines_before
  }

  prove every r in 0..runs.size { runs[r].holds(history) }

  prove every run in @runs { run.holds(history) }

  @size += size
  @first_blocked = @first_blocked else first_blocked
  @first_cleared = @first_cleared else first_cleared
  @runs.append(runs)
  @history = proof_only(history)
}

// Returns true if each event clears before the next one blocks the beam. A step can't go back in
// time, so only the ends of the runs have to be compared.
pub fn EventLog.is_in_order(self) -> Bool {
  claim result == in_order_from(@history, @forgotten())

  for at in 1..@runs.size {
    invariant @runs.size == 0 or in_order_between(@history, @forgotten(), @runs[at - 1].index_end())

    proof runs_are_sorted(self, 0, at - 1)
    if @runs[at].first.blocked < @runs[at - 1].end { return false }
  }

  true
}

// Frees most of the events before this one, which mustn't be asked for again.
pub fn EventLog.forget_before(edit self, index: Int) {
  claim @history == old @history
  claim @forgotten() <= max(index, (old self).forgotten())

  @runs.remove_range(0, max(@runs.partition_point(run => run.index <= index) - 1, 0))
}

pub fn EventLog.last_cleared(self) -> Time? {
  claim if result is some(time) {
    @size > 0 and time.units == @history[@size - 1].cleared
  } else {
    @size == 0
  }

  @runs.last()?.end
}

pub fn EventLog.last_blocked(self) -> Time? {
  claim if result is some(time) {
    @size > 0 and time.units == @history[@size - 1].blocked
  } else {
    @size == 0
  }

  if @size == 0 { none } else { @event(@size - 1).blocked }
}

pub fn EventLog.events(self) -> List<Event> {
  proved require @forgotten() == 0
  claim result.size == @size
  claim every i in 0..@size { result[i].logged() == @history[i] }

  (blocked, cleared) = @times(0, @size)
  lines = @lines(0, @size)
  List.filled_by(
    @size,
    at => Sighting { blocked: blocked[at], cleared: cleared[at], line: lines[at] }.event(),
  )
}

pub fn EventLog.event(self, index: Size) -> Event {
  proved require index >= @forgotten()
  claim index < @size and result.logged() == @history[index]

  @runs[@run_of(index)].sighting(index, @history).event()
}

// Events that are this close together, on average, are quicker to unpack with all those between
// them.
const dense_spacing = 8

// Scattered events are fetched from memory this many ahead.
const prefetch_distance = 4

// Passes the event at each of the indexes to `visit`, with its position among them. They have to be
// in order, and may repeat.
pub inline fn EventLog.pick(self, indexes: [u32], visit: fn(Int, Sighting)) {
  proved require @forgotten() == 0

  first = Int(indexes.first() else return)
  end = Int(indexes[indexes.size - 1]) + 1
  if end - first <= dense_spacing * indexes.size {
    (blocked, cleared) = @times(first, end)
    lines = @lines(first, end)
    for k, index in indexes {
      at = index - first
      visit(k, Sighting { blocked: blocked[at], cleared: cleared[at], line: lines[at] })
    }
  } else {
    for k, sighting in @scattered(indexes) { visit(k, sighting) }
  }
}

fn EventLog.scattered(self, indexes: [u32]) -> List<Sighting> {
  claim result.size == indexes.size
  claim every k in 0..indexes.size {
    indexes[k] < @size and result[k].logged() == @history[indexes[k]]
  }

  var runs_begun: Size = 0
  homes = indexes.map(index => {
    runs_begun += count_leading(@runs[runs_begun..], run => run.index <= index)
    runs_begun - 1
  })

  List.filled_by(indexes.size, k => {
    if homes.get(k + prefetch_distance) is some(home) {
      @runs[home].prefetch(indexes[k + prefetch_distance] - @runs[home].index)
    }

    @runs[homes[k]].sighting(indexes[k], @history)
  })
}

// Returns the times when events `first..end` blocked the beam, and those when they cleared it.
pub simd fn EventLog.times(self, first: Size, end: Size) -> (List<Int>, List<Int>) {
  proved require first >= @forgotten()
  claim first <= end and (first == end or end <= @size)
  claim result.0.size == end - first and result.1.size == end - first
  claim every k in 0..end - first {
    result.0[k] == @history[first + k].blocked and result.1[k] == @history[first + k].cleared
  }

  var blocked = List.filled(end - first, 0), cleared = List.filled(end - first, 0)
  @each_run(first, end, (at, start, steps) => {
    invariant every k in 0..at {
      blocked[k] == @history[first + k].blocked and cleared[k] == @history[first + k].cleared
    }

    (blocked[at], cleared[at]) = (start.blocked, start.cleared)
    unpack_times(
      start.cleared,
      steps,
      edit blocked[at + 1..],
      edit cleared[at + 1..],
      @history_from(first + at),
    )
  })

  (blocked, cleared)
}

inline fn EventLog.history_from(self, first: Int) -> ProofOnly<List<Logged>> {
  proved require 0 <= first <= @size

  proof_only(@history[first..])
}

// Returns the lines of events `first..end`.
pub fn EventLog.lines(self, first: Size, end: Size) -> List<Int> {
  proved require first >= @forgotten()
  claim first <= end and (first == end or end <= @size) and result.size == end - first
  claim every k in 0..end - first { result[k] == @history[first + k].line }

  var lines = List.filled(end - first, 0)
  @each_run(first, end, (at, start, steps) => {
    invariant every k in 0..at { lines[k] == @history[first + k].line }

    lines[at] = start.line
    unpack_lines(start.line, steps, edit lines[at + 1..], @history_from(first + at))
  })

  lines
}

// The steps lead from the first of `_events` to those after it.
inline fn unpack_lines(
  start: Int,
  steps: [Step],
  edit lines: [Int],
  _events: ProofOnly<List<Logged>>,
) {
  require lines.size >= steps.size
  proved require lead_through(steps, _events, 0), start == _events[0].line, 0 <= start <= 1 << 57
  claim every k in 0..steps.size { lines[k] == _events[k + 1].line }

  var line = start
  for done, step in steps {
    invariant line == _events[done].line and 0 <= line <= start + (done << 7)

    line = line +% Int(lines_passed(step))
    lines[done] = line
  }
}

// Returns the number of events whose times pass a test, which all the later ones have to fail. Any
// that have been forgotten are taken to pass.
pub fn EventLog.partition_point(self, test: fn(Time, Time) -> Bool) -> Size {
  claim @forgotten() <= result <= @size
  claim result == @forgotten()
    or test(
      Seconds.units(@history[result - 1].blocked),
      Seconds.units(@history[result - 1].cleared),
    )

  claim result == @size
    or not test(Seconds.units(@history[result].blocked), Seconds.units(@history[result].cleared))

  runs_begun = @runs.partition_point(run => test(run.first.blocked, run.first.cleared))
  prove runs_begun == @runs.size
    or @history[@runs[runs_begun].index] == @runs[runs_begun].first.logged()
  prove runs_begun == @runs.size
    or not test(@runs[runs_begun].first.blocked, @runs[runs_begun].first.cleared)
  if runs_begun == 0 { return @first_remembered() }

  proof runs_are_sorted(self, 0, runs_begun - 1)
  run = @runs[runs_begun - 1]
  (blocked, cleared) = @times(run.index, run.index + 1 + run.steps.size)
  var low: Size = 1, high = blocked.size
  while low < high {
    invariant 1 <= low <= high <= blocked.size
    invariant test(Seconds.units(blocked[low - 1]), Seconds.units(cleared[low - 1]))
    invariant high == blocked.size
      or not test(Seconds.units(blocked[high]), Seconds.units(cleared[high]))

    middle = (low + high) / 2
    if test(Seconds.units(blocked[middle]), Seconds.units(cleared[middle])) {
      low = middle + 1
    } else {
      high = middle
    }
  }

  run.index + low
}

// Returns a number of events that have all cleared by this time. It may be too low by one run,
// since it unpacks none.
pub fn EventLog.surely_cleared_by(self, time: Int) -> Size {
  claim result <= @size
  claim result == @forgotten() or (result > 0 and @history[result - 1].cleared <= time)

  @runs.get(@runs.partition_point(run => run.end.units <= time))?.index else @size
}

type Lanes = [u32; lanes]

// Adds to each lane all the lanes before it.
inline fn running_totals(values: Lanes) -> Lanes {
  proved require every k in 0..lanes { values[k] < 1 << 14 }
  claim result[0] == values[0]
  claim every k in 1..lanes { result[k] == result[k - 1] + values[k] }

  add_earlier<8>(add_earlier<4>(add_earlier<2>(add_earlier<1>(values))))
}

inline fn add_earlier<distance>(values: Lanes) -> Lanes {
  var earlier: Lanes = [0; lanes], sums: Lanes = [0; lanes]
  for k in distance..lanes { earlier[k] = values[k - distance] }
  for k in 0..lanes { sums[k] = values[k] +% earlier[k] }
  sums
}

// Steps are too short to wrap a lane, or to take a time near the end of an Int's range.
inline fn unpack_times(
  start: Int,
  steps: [Step],
  edit blocked: [Int],
  edit cleared: [Int],
  _events: ProofOnly<List<Logged>>,
) {
  require blocked.size >= steps.size, cleared.size >= steps.size
  proved require lead_through(steps, _events, 0), start == _events[0].cleared
  proved require every event in _events { are_an_events_times(event.blocked, event.cleared) }
  claim every k in 0..steps.size {
    blocked[k] == _events[k + 1].blocked and cleared[k] == _events[k + 1].cleared
  }

  var time = start, done: Size = 0
  while done + lanes <= steps.size {
    invariant done <= steps.size and time == _events[done].cleared
    invariant every k in 0..done {
      blocked[k] == _events[k + 1].blocked and cleared[k] == _events[k + 1].cleared
    }

    var durations: Lanes = [0; lanes], periods: Lanes = [0; lanes]
    for k in 0..lanes {
      durations[k] = time_blocked(steps[done + k])
      periods[k] = time_clear(steps[done + k]) + durations[k]
    }

    ends = running_totals(periods)
    prove every k in 0..lanes { time + ends[k] == _events[done + k + 1].cleared }
    for k in 0..lanes { cleared[done + k] = time +% Int(ends[k]) }
    for k in 0..lanes { blocked[done + k] = time +% Int(ends[k] -% durations[k]) }
    time = time +% Int(ends[lanes - 1])
    done += lanes
  }

  for at in done..steps.size {
    invariant time == _events[at].cleared
    invariant every k in 0..at {
      blocked[k] == _events[k + 1].blocked and cleared[k] == _events[k + 1].cleared
    }

    blocked[at] = time +% Int(time_clear(steps[at]))
    time = blocked[at] +% Int(time_blocked(steps[at]))
    cleared[at] = time
  }
}

// Passes each run's share of events `first..end` to `visit`, as the number of those before it, its
// first event and the steps to the rest.
inline fn EventLog.each_run(self, first: Size, end: Size, visit: fn(Int, Sighting, [Step])) {
  if first >= end { return }

  var index = first
  runs = @runs[@run_of(first)..]
  runs[0].prefetch(min(runs[0].steps.size, end - runs[0].index))
  for at, run in runs {
    if runs.get(at + 1) is some(next) { next.prefetch(min(next.steps.size, end - next.index)) }
    steps = run.steps[index - run.index..].first_items(end - index - 1)
    visit(index - first, run.sighting(index, @history), steps)
    index += 1 + steps.size
    if index == end { return }
  }

  panic("the events are in the log")
}

fn EventLog.run_of(self, index: Size) -> Size {
  require index < @size
  claim result < @runs.size and @runs[result].index <= index < @runs[result].index_end()

  @runs.partition_point(run => run.index <= index) - 1
}

// Adds a run, which holds the events of `history` that the log lacks.
fn EventLog.add_run(
  edit self,
  first: Event,
  end: Int,
  steps: [Step],
  history: ProofOnly<List<Logged>>,
) {
  proved require @history.is_prefix_of(history)
  proved require is_last_run(first, end, steps, history, @size)
  proved require every event in history { are_an_events_times(event.blocked, event.cleared) }
  claim @history == history
  claim @forgotten() == (old self).forgotten()

  @runs.push(Run { index: @size, first, end: Seconds.units(end), steps: copy steps })
  @size += 1 + steps.size
  @first_blocked = @first_blocked else first.blocked
  @first_cleared = @first_cleared else first.cleared
  @history = history
}

// Builds a log, an event at a time. `first` is the first event of the run that it's working on.
pub type Packer {
  log: EventLog,
  first: Event? = none,
  steps: List<Step> = [],
  cleared: Int = Int.max_value(),  // No step leads to the log's first event.
  line: Int = 0,
  pub readonly added: ProofOnly<List<Logged>> = proof_only([]),
}
  claim @log.forgotten() == 0 and @log.history.is_prefix_of(@added)
  claim every event in @added { are_an_events_times(event.blocked, event.cleared) }
  claim if @first is some(first) {
    is_last_run(first, @cleared, @steps, @added, @log.size)
      and @line == @added[@added.size - 1].line
      and 0 <= @line <= 1 << 56
  } else {
    @added.size == 0 and @steps.size == 0 and @cleared == Int.max_value()
  }

pub fn Packer.new() -> Packer {
  claim result.added.size == 0

  Packer { log: EventLog { runs: [], size: 0 } }
}

pub inline fn Packer.add(edit self, blocked: Int, cleared: Int, line: Size) {
  proved require are_an_events_times(blocked, cleared)
  claim @added == old @added + [Logged { blocked, cleared, line }]

  // A difference that's negative wraps to a number that doesn't fit.
  clear_for = u64.wrap(blocked -% @cleared)
  blocked_for = u64.wrap(cleared -% blocked)
  lines = u64.wrap(line -% @line)
  if fit_in_a_step(clear_for, blocked_for, lines) and @steps.size < max_steps {
    @steps.push(step_of(clear_for, blocked_for, lines))
  } else {
    if @first is some(first) { @log.add_run(first, @cleared, @steps, @added) }
    @steps.clear()
    @first = Event { blocked: Seconds.units(blocked), cleared: Seconds.units(cleared), line }
  }

  (@cleared, @line) = (cleared, line)
  @added = proof_only(@added + [Logged { blocked, cleared, line }])
}

pub fn Packer.finish(take self) -> EventLog {
  claim result.history == (old self).added and result.forgotten() == 0

  var Packer { log, first, steps, cleared, added, .. } = take self
  if first is some(event) { log.add_run(event, cleared, steps, added) }
  log
}
