// One sensor's events, packed into about four bytes each. Times are in milliseconds, except in an
// Event.
import hint
import ./units { Seconds, Time }

// One time that a beam was blocked. It's known by its line in the events file.
pub data Event { blocked: Time, cleared: Time, line: Size } where blocked < cleared

// A step leads from one event to the next. From its lowest bits up, it holds how long the beam was
// clear, how long it was then blocked, and how many lines further on the event is.
const clear_bits = 13
const blocked_bits = 12
const line_bits = 7

type Step = u32

inline fn time_clear(step: Step) -> u32 { step & ((1 << clear_bits) - 1) }

inline fn time_blocked(step: Step) -> u32 { (step >> clear_bits) & ((1 << blocked_bits) - 1) }

inline fn lines_passed(step: Step) -> u32 { step >> (clear_bits + blocked_bits) }

// An event that's too far from the one before it for a step begins a new run. So does one that
// would give a run more steps than this, which limits the work of finding an event by its index.
const max_steps = 511

// Event number `index` and those that follow it, of which the last clears at `end`.
type Run { index: Size, first: Event, end: Time, steps: List<Step> }

// Runs lie apart in memory, so the processor can't guess that one is about to be read.
inline fn Run.prefetch(self) {
  for at in 0..@steps.size by 16 { @steps.prefetch(at) }
}

pub type EventLog { runs: List<Run>, pub readonly size: Size }

pub fn EventLog.new(events: [Event] = []) -> EventLog {
  var packer = Packer.new()
  for event in events {
    packer.add(event.blocked.units, event.cleared.units, event.line)
  }

  packer.finish()
}

// Adds the events of a later part of the file, whose lines were counted from `lines_before`.
pub fn EventLog.append(edit self, take later: EventLog, lines_before: Size) {
  for edit run in later.runs {
    run.index += @size
    run.first.line += lines_before
  }

  @size += later.size
  @runs.append(take later.runs)
}

// Returns true if each event clears before the next one blocks the beam. A step can't go back in
// time, so only the ends of the runs have to be compared.
pub fn EventLog.is_in_order(self) -> Bool {
  for at in 1..@runs.size {
    if @runs[at].first.blocked < @runs[at - 1].end { return false }
  }

  true
}

pub fn EventLog.start(self) -> Time? { @runs.first()?.first.blocked }

pub fn EventLog.end(self) -> Time? { @runs.last()?.end }

pub fn EventLog.events(self) -> List<Event> {
  var events = List<Event>(), cursor = Cursor {}
  events.reserve(@size)
  for index in 0..@size {
    cursor.move_to(self, index)
    events.push(cursor.event())
  }

  events
}

pub fn EventLog.event(self, index: Size) -> Event {
  var cursor = Cursor {}
  cursor.move_to(self, index)
  cursor.event()
}

// Returns the times when events `first..end` blocked the beam, and those when they cleared it.
pub simd fn EventLog.times(self, first: Size, end: Size) -> (List<Int>, List<Int>) {
  var blocked = List.filled(end - first, 0), cleared = List.filled(end - first, 0)
  @each_run(first, end, (at, start, steps) => {
    (blocked[at], cleared[at]) = (start.blocked, start.cleared)
    unpack_times(start.cleared, steps, edit blocked[at + 1..], edit cleared[at + 1..])
  })

  (blocked, cleared)
}

// Returns the lines of events `first..end`.
pub fn EventLog.lines(self, first: Size, end: Size) -> List<Int> {
  var lines = List.filled(end - first, 0)
  @each_run(first, end, (at, start, steps) => {
    var line = start.line
    lines[at] = line
    edit rest = lines[at + 1..at + 1 + steps.size]
    for k, step in steps {
      line = line +% Int(lines_passed(step))
      rest[k] = line
    }
  })

  lines
}

// Returns the number of events whose times pass a test, which all the later ones have to fail.
pub fn EventLog.partition_point(self, test: fn(Time, Time) -> Bool) -> Size {
  runs_begun = @runs.partition_point(run => test(run.first.blocked, run.first.cleared))
  if runs_begun == 0 { return 0 }

  run = @runs[runs_begun - 1]
  (blocked, cleared) = @times(run.index, run.index + 1 + run.steps.size)
  var low: Size = 1, high = blocked.size
  while low < high {
    middle = (low + high) / 2
    if test(Seconds.units(blocked[middle]), Seconds.units(cleared[middle])) {
      low = middle + 1
    } else {
      high = middle
    }
  }

  run.index + low
}

const lanes = 16

type Lanes = [u32; lanes]

// Adds to each lane all the lanes before it.
inline fn running_totals(values: Lanes) -> Lanes {
  add_earlier<8>(add_earlier<4>(add_earlier<2>(add_earlier<1>(values))))
}

inline fn add_earlier<distance>(values: Lanes) -> Lanes {
  var earlier: Lanes = [0; lanes], sums: Lanes = [0; lanes]
  for k in distance..lanes { earlier[k] = values[k - distance] }
  for k in 0..lanes { sums[k] = values[k] +% earlier[k] }
  sums
}

// Steps are too short to wrap a lane, or to take a time near the end of an Int's range.
inline fn unpack_times(start: Int, steps: [Step], edit blocked: [Int], edit cleared: [Int]) {
  require blocked.size >= steps.size, cleared.size >= steps.size

  var time = start, done: Size = 0
  while done + lanes <= steps.size {
    var durations: Lanes = [0; lanes], periods: Lanes = [0; lanes]
    for k in 0..lanes {
      durations[k] = time_blocked(steps[done + k])
      periods[k] = time_clear(steps[done + k]) + durations[k]
    }

    ends = running_totals(periods)
    for k in 0..lanes { cleared[done + k] = time +% Int(ends[k]) }
    for k in 0..lanes { blocked[done + k] = time +% Int(ends[k] -% durations[k]) }
    time = time +% Int(ends[lanes - 1])
    done += lanes
  }

  for at in done..steps.size {
    blocked[at] = time +% Int(time_clear(steps[at]))
    time = blocked[at] +% Int(time_blocked(steps[at]))
    cleared[at] = time
  }
}

// Passes each run's share of events `first..end` to `visit`, as the number of those before it, its
// first event and the steps to the rest.
inline fn EventLog.each_run(self, first: Size, end: Size, visit: fn(Size, Cursor, [Step])) {
  var cursor = Cursor {}, index = first
  while index < end {
    cursor.seek(self, index)
    if @runs.get(cursor.run + 1) is some(next) and next.index < end { next.prefetch() }
    steps = @runs[cursor.run].steps[cursor.steps_taken..].first_items(end - index - 1)
    visit(index - first, cursor, steps)
    index += 1 + steps.size
  }
}

fn EventLog.run_of(self, index: Size) -> Size {
  require index < @size

  @runs.partition_point(run => run.index <= index) - 1
}

// Builds a log, an event at a time. `first` is the first event of the run that it's working on.
pub type Packer {
  log: EventLog,
  first: Event? = none,
  steps: List<Step> = [],
  cleared: Int = Int.max_value(),  // No step leads to the log's first event.
  line: Int = 0,
}

pub fn Packer.new() -> Packer { Packer { log: EventLog { runs: [], size: 0 } } }

// The times have to be an Event's.
pub inline fn Packer.add(edit self, blocked: Int, cleared: Int, line: Size) {
  // A difference that's negative wraps to a number that doesn't fit.
  clear_for = u64.wrap(blocked -% @cleared)
  blocked_for = u64.wrap(cleared -% blocked)
  lines = u64.wrap(line -% @line)
  excess = (clear_for >> clear_bits) | (blocked_for >> blocked_bits) | (lines >> line_bits)
  if excess == 0 and @steps.size < max_steps {
    @steps.push(u32.wrap(clear_for | ((blocked_for | (lines <<% blocked_bits)) <<% clear_bits)))
  } else {
    hint.cold_path()
    @end_run()
    @first = Event { blocked: Seconds.units(blocked), cleared: Seconds.units(cleared), line }
  }

  (@cleared, @line) = (cleared, line)
}

fn Packer.end_run(edit self) {
  hint.no_inline()
  first = @first.take() else return
  @log.runs.push(Run { index: @log.size, first, end: Seconds.units(@cleared), steps: copy @steps })
  @log.size += 1 + @steps.size
  @steps.clear()
}

pub fn Packer.finish(take self) -> EventLog {
  @end_run()
  take @log
}

// A place in a log, and the event that's there. It's quickest at moving forward by one.
pub type Cursor {
  run: Size = 0,
  index: Int = -1,
  steps_taken: Size = max_steps,  // No step leads on from before the first event.
  pub readonly blocked: Int = 0,
  pub readonly cleared: Int = 0,
  pub readonly line: Int = 0,
}

pub fn Cursor.new() -> Cursor { Cursor {} }

pub inline fn Cursor.move_to(edit self, log: EventLog, index: Size) {
  steps = log.runs[@run].steps
  if index - 1 == @index and @steps_taken < steps.size {
    @take_step(steps[@steps_taken])
  } else {
    @seek(log, index)
  }
}

inline fn Cursor.take_step(edit self, step: Step) {
  @index += 1
  @steps_taken += 1
  @blocked = @cleared + time_clear(step)
  @cleared = @blocked + time_blocked(step)
  @line += lines_passed(step)
}

simd fn Cursor.seek(edit self, log: EventLog, index: Size) {
  if not 0 <= @index <= index or index - @index > log.runs[@run].steps.size - @steps_taken {
    is_next_run = log.runs.get(@run + 1)?.index == index
    run = if is_next_run { @run + 1 } else { log.run_of(index) }
    Event { blocked, cleared, line } = log.runs[run].first
    self = Cursor {
      run,
      index: log.runs[run].index,
      steps_taken: 0,
      blocked: blocked.units,
      cleared: cleared.units,
      line,
    }
  }

  if index == @index { return }

  // All the steps but the last are only added up. A run has too few for the sums to wrap.
  steps = log.runs[@run].steps
  skipped = steps[@steps_taken..@steps_taken + (index - @index - 1)]
  var time: u32 = 0, lines: u32 = 0
  for step in skipped {
    time = time +% time_clear(step) +% time_blocked(step)
    lines = lines +% lines_passed(step)
  }

  @index += skipped.size
  @steps_taken += skipped.size
  @cleared += time
  @line += lines
  @take_step(steps[@steps_taken])
}

pub fn Cursor.event(self) -> Event {
  Event { blocked: Seconds.units(@blocked), cleared: Seconds.units(@cleared), line: @line }
}
