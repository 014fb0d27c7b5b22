// Why the odometer needs only the stretch that a time is in.
part of belt

spec fn Stretch.exact_micrometers(self, time: Int) -> Int {
  @micrometers_before + (time - @start.units) * @speed.units
}

spec fn are_consecutive(stretches: [Stretch]) -> Bool {
  stretches.size > 0
    and stretches[0].start.units == 0
    and stretches[0].micrometers_before == 0
    and every i in 1..stretches.size {
      stretches[i - 1].start.units <= stretches[i].start.units
        and stretches[i].micrometers_before
          == stretches[i - 1].exact_micrometers(stretches[i].start.units)
    }
}

proof fn starts_at_zero(stretches: [Stretch]) { claim micrometers_moved(stretches, 0) == 0 }

proof fn moves_forward(stretches: [Stretch], earlier: Int, later: Int) {
  require earlier <= later
  claim 0
    <= micrometers_moved(stretches, later) - micrometers_moved(stretches, earlier)
    <= 100_000 * (later - earlier)

  if stretches.last() is some(latest) {
    start = latest.start.units
    moves_forward(stretches[..stretches.size - 1], min(earlier, start), min(later, start))
  }
}

spec fn is_in_stretch(stretches: [Stretch], index: Int, time: Int) -> Bool {
  0 <= index < stretches.size
    and stretches[index].start.units <= time
    and (index == stretches.size - 1 or time <= stretches[index + 1].start.units)
}

proof fn moved_in_stretch(stretches: [Stretch], index: Int, time: Int) {
  require are_consecutive(stretches), is_in_stretch(stretches, index, time)
  decreases stretches.size
  claim micrometers_moved(stretches, time) == stretches[index].exact_micrometers(time)

  last = stretches.size - 1
  if index < last {
    moved_in_stretch(stretches[..last], index, time)
  } else if last > 0 {
    moved_in_stretch(stretches[..last], last - 1, stretches[last].start.units)
  }
}

proof fn reading_in_stretch(belt: Belt, index: Int, time: Int) {
  require is_in_stretch(belt.stretches, index, time)
  claim belt.reading(time) == belt.stretches[index].exact_micrometers(time) / 1000
  claim 0 <= belt.stretches[index].exact_micrometers(time) <= 100_000 * time

  moved_in_stretch(belt.stretches, index, time)
  moves_forward(belt.stretches, 0, time)
  starts_at_zero(belt.stretches)
}

// What `readings` works out in 32 bits is right for this time.
spec fn reads_from(belt: Belt, time: Int, start: Int, base: Int, rest: u32, speed: u32) -> Bool {
  0 <= start <= time <= 10_000_000_000_000
    and 0 <= base <= 1 << 60
    and belt.reading(time) == base + millimeters(rest, time - start, speed)
}

proof fn measured_from(belt: Belt, index: Int, start: Int, time: Int) {
  require is_in_stretch(belt.stretches, index, start), is_in_stretch(belt.stretches, index, time)
  require start <= time <= 10_000_000_000_000
  require time - start < ((1 << 32) - 1000) / max(belt.stretches[index].speed.units, 1)

  spec speed = belt.stretches[index].speed.units
  spec moved = belt.stretches[index].exact_micrometers(start)
  claim 0 <= moved <= 100_000 * start
  claim reads_from(belt, time, start, moved / 1000, u32(moved % 1000), u32(speed))

  reading_in_stretch(belt, index, start)
  reading_in_stretch(belt, index, time)
}

pub proof fn readings_are_close(belt: Belt, start: Int, end: Int) {
  require 0 <= start <= end

  spec exact = belt.micrometers_between(start, end)
  claim exact >= 0 and (1000 * (belt.reading(end) - belt.reading(start)) - exact).abs() < 1000

  starts_at_zero(belt.stretches)
  moves_forward(belt.stretches, 0, start)
  moves_forward(belt.stretches, start, end)
}

pub proof fn runs_steadily(belt: Belt, start: Int, end: Int) {
  require belt.is_steady(start, end), start < end
  claim belt.micrometers_between(start, end) == (end - start) * belt.speed_before(end)

  prove every index in 0..belt.stretches.size {
    if is_in_stretch(belt.stretches, index, start) and is_in_stretch(belt.stretches, index, end) {
      belt.micrometers_between(start, end) == (end - start) * belt.speed_before(end)
    }
  } by {
    moved_in_stretch(belt.stretches, index, start)
    moved_in_stretch(belt.stretches, index, end - 1)
    moved_in_stretch(belt.stretches, index, end)
  }
}

pub proof fn never_runs_backward(belt: Belt) {
  claim every later: Size {
    every earlier in 0..=later { belt.micrometers_between(earlier, later) >= 0 }
  } by {
    moves_forward(belt.stretches, earlier, later)
  }
}

// If the odometer gained anything in the stretch before this one, it did in its last millisecond.
proof fn moved_up_to_stretch(stretches: [Stretch], index: Int) {
  require are_consecutive(stretches), 0 <= index < stretches.size

  spec stretch = stretches[index]
  claim micrometers_moved(stretches, stretch.start.units) == stretch.micrometers_before
  claim if index > 0 and stretches[index - 1].micrometers_before != stretch.micrometers_before {
    micrometers_moved(stretches, stretch.start.units - 1) < stretch.micrometers_before
  }

  moved_in_stretch(stretches, index, stretch.start.units)
}

pub proof fn keeps_its_speed(belt: Belt, start: Int, time: Int, end: Int) {
  require belt.is_steady(start, end), start <= time < end
  claim belt.speed_before(time + 1) == belt.speed_before(start + 1)

  prove every index in 0..belt.stretches.size {
    if is_in_stretch(belt.stretches, index, start) and is_in_stretch(belt.stretches, index, end) {
      belt.speed_before(time + 1) == belt.speed_before(start + 1)
    }
  } by {
    moved_in_stretch(belt.stretches, index, start)
    moved_in_stretch(belt.stretches, index, start + 1)
    moved_in_stretch(belt.stretches, index, time)
    moved_in_stretch(belt.stretches, index, time + 1)
  }
}
