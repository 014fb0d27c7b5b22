import ./units { MetersPerSecond }

test "a stopped belt travels nowhere" {
  var belt = Belt.new(2)
  belt.change_speed(10, 0)
  belt.change_speed(25, 0.5)
  expect belt.traveled(4.5) == 9
  expect belt.traveled(10) == 20 and belt.traveled(25) == 20
  expect belt.traveled(27) == 21
}

test "the fastest belt can run until the latest time" {
  expect Belt.new(100).traveled(10_000_000_000) == 1_000_000_000_000
}

test "the odometer agrees with adding up each millisecond" (periods: List<(u8, u16)>) {
  var belt = Belt.new(1), now = 0, micrometers = 0
  for (milliseconds, speed) in periods {
    belt.change_speed(Seconds.units(now), MetersPerSecond.units(speed))
    for _ in 0..milliseconds {
      now += 1
      micrometers += speed
      expect belt.traveled(Seconds.units(now)).units == micrometers / 1000
    }
  }
}

test "readings in bulk are the odometer's" (periods: List<(u32, u32)>, waits: List<u32>) {
  var belt = Belt.new(100), start = 0, times = List<Int>(), now = 0
  for (milliseconds, speed) in periods {
    start += milliseconds >> (milliseconds % 32)
    belt.change_speed(Seconds.units(start), MetersPerSecond.units(speed % 100_001))
  }

  for wait in waits {
    now += wait >> (wait % 32)
    times.push(now)
  }

  expect belt.readings(times) == times.map(time => belt.traveled(Seconds.units(time)).units)
}

test "readings are right on both sides of where 32 bits would wrap" {
  var belt = Belt.new(0.999)
  belt.change_speed(0.001, each(0, 0.001, 1.5, 100))
  wrap = (1 << 32) / max(belt.stretches[1].speed.units, 1)
  times = [1] + List.filled_by(2000, at => wrap - 1500 + at)
  expect belt.readings(times) == times.map(time => belt.traveled(Seconds.units(time)).units)
}
