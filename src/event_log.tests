import random

// Most events are a step from the one before. The rest are at the edge of a step's range, or past
// it.
fn random_events(seed: Int) -> List<Event> {
  var rng = random.new(seed), events = List<Event>(), time = 1_000_000, line: Size = 1
  odd_rate = [0.0, 0.01, 0.3][rng.below(3)]
  for _ in 0..[0, 1, 30, 1200][rng.below(4)] {
    blocked = time + if rng.chance(odd_rate) { [-1, 0, 8191, 8192][rng.below(4)] } else { 900 }
    time = blocked
      + if rng.chance(odd_rate) { [1, 4095, 4096][rng.below(3)] } else { 1 + rng.below(900) }
    line += if rng.chance(odd_rate) { [-1, 127, 128][rng.below(3)].clamp(-line, 128) } else { 12 }
    events.push(Event { blocked: Seconds.units(blocked), cleared: Seconds.units(time), line })
  }

  events
}

test "a log gives back its events, and knows whether they're in order" (seed: Int) {
  events = random_events(seed)
  log = EventLog.new(events)
  expect log.events() == events
  expect log.first_blocked == events.first()?.blocked
  expect log.first_cleared == events.first()?.cleared
  expect log.last_blocked() == events.last()?.blocked
  expect log.last_cleared() == events.last()?.cleared

  var is_in_order = true
  for at in 1..events.size { is_in_order &= events[at - 1].cleared <= events[at].blocked }
  expect log.is_in_order() == is_in_order
}

test "any events can be picked, near together or far apart" (
  seed: Int,
  choices: List<u16>,
  spread: u8,
) {
  events = random_events(seed)
  if events.is_empty() { return }

  log = EventLog.new(events)
  indexes = choices.map(choice => u32(Int(choice >> (spread % 16)) % events.size)).sorted()
  var picked = List<(Size, Event)>()
  log.pick(indexes, (k, sighting) => picked.push((k, sighting.event())))
  expect picked == List.filled_by(indexes.size, k => (Size(k), events[indexes[k]]))
  for index in indexes { expect log.event(index) == events[index] }
}

test "any range of events can be unpacked" (seed: Int, start: u16, count: u16) {
  events = random_events(seed)
  first = Int(start) % (events.size + 1)
  range = events[first..].first_items(count)
  expect EventLog.new(events).times(first, first + range.size)
    == (range.map(event => event.blocked.units), range.map(event => event.cleared.units))
  expect EventLog.new(events).lines(first, first + range.size)
    == range.map(event => Int(event.line))
}

test "a log can be searched by time" (seed: Int, milliseconds: u32) {
  events = random_events(seed)
  limit = Seconds.units(999_000 + milliseconds % 2_000_000)
  expect EventLog.new(events).partition_point((_, cleared) => cleared < limit)
    == events.count(event => event.cleared < limit)
}

test "a log keeps the events that it wasn't told to forget" (seed: Int, choice: u16) {
  events = random_events(seed)
  first = Int(choice) % (events.size + 1)
  var log = EventLog.new(events)
  log.forget_before(first)
  expect log.lines(first, events.size) == events[first..].map(event => Int(event.line))
  expect log.first_blocked == events.first()?.blocked
  expect log.first_cleared == events.first()?.cleared
  expect log.last_blocked() == events.last()?.blocked
  expect log.last_cleared() == events.last()?.cleared
}

test "a later log's lines are counted on" (first_seed: Int, second_seed: Int) {
  (first, second) = (random_events(first_seed), random_events(second_seed))
  var log = EventLog.new(first)
  log.append(EventLog.new(second), 70)
  expect log.events() == first + second.map(event => Event { ..event, line: event.line + 70 })
}
