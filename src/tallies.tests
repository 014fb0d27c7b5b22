import ./scenes { scene, two_sensors, usual }

test "the median lag ignores an outlier, and bags that didn't arrive" {
  conveyor = scene(two_sensors, "A,0,1 A,20,21 A,40,41 A,60,61 B,10.2,11.2 B,34,35 B,69.9,70.9")
  expect tally_sections(conveyor, usual)[0].median_lag == 0.2
}

test "a diverter that takes 30% of the bags doesn't make a section faulty" {
  events = List.filled_by(100, n => {
    "A,{3 * n},{3 * n}.7" + if n % 10 < 3 { "" } else { " B,{3 * n + 10},{3 * n + 10}.7" }
  })

  diverts = List.filled_by(100, n => n).filter(n => n % 10 < 3).map(n => "divert,4,{3 * n + 4}.3")
  rates = [none, diverts.join(" ")].map(transfers => {
    tally = tally_sections(scene(two_sensors, events.join(" "), transfers: transfers), usual)[0]
    (tally.faults, tally.passages)
  })

  expect rates == [(30, 100), (0, 100)]
}
