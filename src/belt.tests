import ./units { MetersPerSecond, Seconds }

test "a stopped belt travels nowhere" {
  var belt = Belt.new(2)
  belt.change_speed(10, 0)
  belt.change_speed(25, 0.5)
  expect belt.traveled(4.5) == 9
  expect belt.traveled(10) == 20 and belt.traveled(25) == 20
  expect belt.traveled(27) == 21
}

test "the fastest belt can run until the latest time" {
  expect Belt.new(100).traveled(10_000_000_000) == 1_000_000_000_000
}

test "the odometer agrees with adding up each millisecond" (periods: List<(u8, u16)>) {
  var belt = Belt.new(1), now = 0, micrometers = 0
  for (milliseconds, speed) in periods {
    belt.change_speed(Seconds.units(now), MetersPerSecond.units(speed))
    for _ in 0..milliseconds {
      now += 1
      micrometers += speed
      expect belt.traveled(Seconds.units(now)).units == micrometers / 1000
    }
  }
}
