// One sensor's events, packed into about four bytes each. Times are in milliseconds, except in an
// Event.
import ./search { count_leading }
import ./units { Seconds, Time }

// One time that a beam was blocked. It's known by its line in the events file.
pub data Event { blocked: Time, cleared: Time, line: Size } where blocked < cleared

// A step leads from one event to the next. From its lowest bits up, it holds how long the beam was
// clear, how long it was then blocked, and how many lines further on the event is.
const clear_bits = 13
const blocked_bits = 12
const line_bits = 7

type Step = u32

inline fn time_clear(step: Step) -> u32 { step & ((1 << clear_bits) - 1) }

inline fn time_blocked(step: Step) -> u32 { (step >> clear_bits) & ((1 << blocked_bits) - 1) }

inline fn lines_passed(step: Step) -> u32 { step >> (clear_bits + blocked_bits) }

// An event that's too far from the one before it for a step begins a new run. So does one that
// would give a run more steps than this, which limits the work of finding an event by its index.
const max_steps = 511

// The steps in a vector, or in a line of the cache.
const lanes = 16

// Event number `index` and those that follow it, of which the last clears at `end`.
type Run { index: Size, first: Event, end: Time, steps: List<Step> }

// Runs lie apart in memory, so the processor can't guess which one's steps are about to be read.
inline fn Run.prefetch(self, steps: Int) {
  for at in 0..steps by lanes { @steps.prefetch(at) }
}

// An Event's numbers, with nothing to check.
pub data Sighting { blocked: Int, cleared: Int, line: Int }

// `index` is among all of the log's events. A run has too few steps for the sums to wrap.
simd fn Run.sighting(self, index: Int) -> Sighting {
  steps = @steps[..index - @index]
  last = steps.last() else return Sighting {
    blocked: @first.blocked.units,
    cleared: @first.cleared.units,
    line: @first.line,
  }

  var time: u32 = 0, lines: u32 = 0
  for step in steps {
    time = time +% time_clear(step) +% time_blocked(step)
    lines = lines +% lines_passed(step)
  }

  cleared = @first.cleared.units + time
  Sighting { blocked: cleared - time_blocked(last), cleared, line: @first.line + lines }
}

fn Sighting.event(self) -> Event {
  Event { blocked: Seconds.units(@blocked), cleared: Seconds.units(@cleared), line: @line }
}

// `size` and `start` still count the events that have been forgotten.
pub type EventLog { runs: List<Run>, pub readonly size: Size, pub readonly start: Time? = none }

pub fn EventLog.new(events: [Event] = []) -> EventLog {
  var packer = Packer.new()
  for event in events {
    packer.add(event.blocked.units, event.cleared.units, event.line)
  }

  packer.finish()
}

// Adds the events of a later part of the file, whose lines were counted from `lines_before`.
pub fn EventLog.append(edit self, take later: EventLog, lines_before: Size) {
  for edit run in later.runs {
    run.index += @size
    run.first.line += lines_before
  }

  @size += later.size
  @start = @start else later.start
  @runs.append(take later.runs)
}

// Returns true if each event clears before the next one blocks the beam. A step can't go back in
// time, so only the ends of the runs have to be compared.
pub fn EventLog.is_in_order(self) -> Bool {
  for at in 1..@runs.size {
    if @runs[at].first.blocked < @runs[at - 1].end { return false }
  }

  true
}

// Frees most of the events before this one, which mustn't be asked for again.
pub fn EventLog.forget_before(edit self, index: Int) {
  @runs.remove_range(0, max(@runs.partition_point(run => run.index <= index) - 1, 0))
}

pub fn EventLog.end(self) -> Time? { @runs.last()?.end }

pub fn EventLog.events(self) -> List<Event> {
  (blocked, cleared) = @times(0, @size)
  lines = @lines(0, @size)
  List.filled_by(
    @size,
    at => Sighting { blocked: blocked[at], cleared: cleared[at], line: lines[at] }.event(),
  )
}

pub fn EventLog.event(self, index: Size) -> Event { @runs[@run_of(index)].sighting(index).event() }

// Events that are this close together, on average, are quicker to unpack with all those between
// them.
const dense_spacing = 8

// Scattered events are fetched from memory this many ahead.
const prefetch_distance = 4

// Passes the event at each of the indexes to `visit`, with its position among them. They have to be
// in order, and may repeat.
pub inline fn EventLog.pick(self, indexes: [u32], visit: fn(Size, Sighting)) {
  first = Int(indexes.first() else return)
  end = Int(indexes[indexes.size - 1]) + 1
  if end - first <= dense_spacing * indexes.size {
    (blocked, cleared) = @times(first, end)
    lines = @lines(first, end)
    for k, index in indexes {
      at = index - first
      visit(k, Sighting { blocked: blocked[at], cleared: cleared[at], line: lines[at] })
    }
  } else {
    for k, sighting in @scattered(indexes) { visit(k, sighting) }
  }
}

fn EventLog.scattered(self, indexes: [u32]) -> List<Sighting> {
  var runs_begun: Size = 0
  homes = indexes.map(index => {
    runs_begun += count_leading(@runs[runs_begun..], run => run.index <= index)
    runs_begun - 1
  })

  List.filled_by(indexes.size, k => {
    if homes.get(k + prefetch_distance) is some(home) {
      @runs[home].prefetch(indexes[k + prefetch_distance] - @runs[home].index)
    }

    @runs[homes[k]].sighting(indexes[k])
  })
}

// Returns the times when events `first..end` blocked the beam, and those when they cleared it.
pub simd fn EventLog.times(self, first: Size, end: Size) -> (List<Int>, List<Int>) {
  var blocked = List.filled(end - first, 0), cleared = List.filled(end - first, 0)
  @each_run(first, end, (at, start, steps) => {
    (blocked[at], cleared[at]) = (start.blocked, start.cleared)
    unpack_times(start.cleared, steps, edit blocked[at + 1..], edit cleared[at + 1..])
  })

  (blocked, cleared)
}

// Returns the lines of events `first..end`.
pub fn EventLog.lines(self, first: Size, end: Size) -> List<Int> {
  var lines = List.filled(end - first, 0)
  @each_run(first, end, (at, start, steps) => {
    var line = start.line
    lines[at] = line
    edit rest = lines[at + 1..at + 1 + steps.size]
    for k, step in steps {
      line = line +% Int(lines_passed(step))
      rest[k] = line
    }
  })

  lines
}

// Returns the number of events whose times pass a test, which all the later ones have to fail. Any
// that have been forgotten are taken to pass.
pub fn EventLog.partition_point(self, test: fn(Time, Time) -> Bool) -> Size {
  runs_begun = @runs.partition_point(run => test(run.first.blocked, run.first.cleared))
  if runs_begun == 0 { return @runs.first()?.index else 0 }

  run = @runs[runs_begun - 1]
  (blocked, cleared) = @times(run.index, run.index + 1 + run.steps.size)
  var low: Size = 1, high = blocked.size
  while low < high {
    middle = (low + high) / 2
    if test(Seconds.units(blocked[middle]), Seconds.units(cleared[middle])) {
      low = middle + 1
    } else {
      high = middle
    }
  }

  run.index + low
}

type Lanes = [u32; lanes]

// Adds to each lane all the lanes before it.
inline fn running_totals(values: Lanes) -> Lanes {
  add_earlier<8>(add_earlier<4>(add_earlier<2>(add_earlier<1>(values))))
}

inline fn add_earlier<distance>(values: Lanes) -> Lanes {
  var earlier: Lanes = [0; lanes], sums: Lanes = [0; lanes]
  for k in distance..lanes { earlier[k] = values[k - distance] }
  for k in 0..lanes { sums[k] = values[k] +% earlier[k] }
  sums
}

// Steps are too short to wrap a lane, or to take a time near the end of an Int's range.
inline fn unpack_times(start: Int, steps: [Step], edit blocked: [Int], edit cleared: [Int]) {
  require blocked.size >= steps.size, cleared.size >= steps.size

  var time = start, done: Size = 0
  while done + lanes <= steps.size {
    var durations: Lanes = [0; lanes], periods: Lanes = [0; lanes]
    for k in 0..lanes {
      durations[k] = time_blocked(steps[done + k])
      periods[k] = time_clear(steps[done + k]) + durations[k]
    }

    ends = running_totals(periods)
    for k in 0..lanes { cleared[done + k] = time +% Int(ends[k]) }
    for k in 0..lanes { blocked[done + k] = time +% Int(ends[k] -% durations[k]) }
    time = time +% Int(ends[lanes - 1])
    done += lanes
  }

  for at in done..steps.size {
    blocked[at] = time +% Int(time_clear(steps[at]))
    time = blocked[at] +% Int(time_blocked(steps[at]))
    cleared[at] = time
  }
}

// Passes each run's share of events `first..end` to `visit`, as the number of those before it, its
// first event and the steps to the rest.
inline fn EventLog.each_run(self, first: Size, end: Size, visit: fn(Size, Sighting, [Step])) {
  if first >= end { return }

  var index = first
  runs = @runs[@run_of(first)..]
  runs[0].prefetch(min(runs[0].steps.size, end - runs[0].index))
  for at, run in runs {
    if runs.get(at + 1) is some(next) { next.prefetch(min(next.steps.size, end - next.index)) }
    steps = run.steps[index - run.index..].first_items(end - index - 1)
    visit(index - first, run.sighting(index), steps)
    index += 1 + steps.size
    if index == end { return }
  }

  panic("the events are in the log")
}

fn EventLog.run_of(self, index: Size) -> Size {
  require index < @size

  @runs.partition_point(run => run.index <= index) - 1
}

// Builds a log, an event at a time. `first` is the first event of the run that it's working on.
pub type Packer {
  log: EventLog,
  first: Event? = none,
  steps: List<Step> = [],
  cleared: Int = Int.max_value(),  // No step leads to the log's first event.
  line: Int = 0,
}

pub fn Packer.new() -> Packer { Packer { log: EventLog { runs: [], size: 0 } } }

// The times have to be an Event's.
pub inline fn Packer.add(edit self, blocked: Int, cleared: Int, line: Size) {
  // A difference that's negative wraps to a number that doesn't fit.
  clear_for = u64.wrap(blocked -% @cleared)
  blocked_for = u64.wrap(cleared -% blocked)
  lines = u64.wrap(line -% @line)
  excess = (clear_for >> clear_bits) | (blocked_for >> blocked_bits) | (lines >> line_bits)
  if excess == 0 and @steps.size < max_steps {
    @steps.push(u32.wrap(clear_for | ((blocked_for | (lines <<% blocked_bits)) <<% clear_bits)))
  } else {
    @end_run()
    @first = Event { blocked: Seconds.units(blocked), cleared: Seconds.units(cleared), line }
  }

  (@cleared, @line) = (cleared, line)
}

fn Packer.end_run(edit self) {
  first = @first.take() else return
  @log.runs.push(Run { index: @log.size, first, end: Seconds.units(@cleared), steps: copy @steps })
  @log.size += 1 + @steps.size
  @log.start = @log.start else first.blocked
  @steps.clear()
}

pub fn Packer.finish(take self) -> EventLog {
  @end_run()
  take @log
}
