// Events that are in order cast shadows that are in order, since no belt runs backward.
part of shadows

proof fn is_measured_in_range(sensor: Sensor, to: Sensor, index: Int) {
  require 0 <= index < sensor.events.size

  spec event = sensor.events.history[index]
  claim 0 <= sensor.belt.reading(event.blocked) <= sensor.belt.reading(event.cleared) <= 1 << 58
  claim 0 <= to.belt.reading(event.blocked) <= 1 << 58
  claim 0 <= wait_in_beam(sensor.belt, to.belt, event.blocked, event.cleared) <= 1 << 57

  wait_is_in_range(sensor.belt, to.belt, event.blocked, event.cleared)
  runs_forward(sensor.belt, event.blocked, event.cleared)
  runs_forward(to.belt, event.blocked, event.cleared)
}

proof fn fronts_are_in_order(sensor: Sensor, to: Sensor, earlier: Int, later: Int) {
  require 0 <= earlier < later < sensor.events.size

  spec history = sensor.events.history
  claim history[earlier].cleared <= history[later].blocked
  claim front_at(sensor, to, earlier) <= front_at(sensor, to, later)

  wait_is_in_range(sensor.belt, to.belt, history[earlier].blocked, history[earlier].cleared)
  runs_forward(to.belt, history[earlier].cleared, history[later].blocked)
}

proof fn departures_are_in_order(from: Sensor, to: Sensor) {
  spec shadows = departures_of(from, to)
  claim are_in_order(shadows)

  prove every i in 0..shadows.size { shadows[i].is_in_range() } by {
    is_measured_in_range(from, to, i)
  }

  prove every j in 0..shadows.size {
    every i in 0..j {
      shadows[i].time <= shadows[j].time and shadows[i].position <= shadows[j].position
    }
  } by {
    fronts_are_in_order(from, to, i, j)
  }
}

proof fn arrivals_are_in_order(to: Sensor) {
  spec shadows = arrivals_of(to)
  claim are_in_order(shadows)

  prove every i in 0..shadows.size { shadows[i].is_in_range() } by {
    is_measured_in_range(to, to, i)
  }

  prove every j in 0..shadows.size {
    every i in 0..j {
      shadows[i].time <= shadows[j].time and shadows[i].position <= shadows[j].position
    }
  } by {
    fronts_are_in_order(to, to, i, j)
  }
}

pub proof fn arrivals_are_readings(to: Sensor) {
  claim every j in 0..to.events.size {
    arrivals_of(to)[j].position == to.belt.reading(to.events.history[j].blocked)
  }
}

pub proof fn readings_are_in_order(sensor: Sensor, earlier: Int, later: Int) {
  require 0 <= earlier <= later < sensor.events.size

  spec (ahead, behind) = (sensor.events.history[earlier], sensor.events.history[later])
  claim sensor.belt.reading(ahead.blocked) <= sensor.belt.reading(behind.blocked)
  claim sensor.belt.reading(ahead.cleared) <= sensor.belt.reading(behind.cleared)

  runs_forward(sensor.belt, ahead.blocked, behind.blocked)
  runs_forward(sensor.belt, ahead.cleared, behind.cleared)
}
