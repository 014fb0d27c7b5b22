// Why a look at one event rules out many rows of events.
part of stops

proof fn begins_no_later(sensor: Sensor, earlier: Int, later: Int) {
  require 0 <= earlier <= later < sensor.events.size
  claim sensor.events.history[earlier].blocked <= sensor.events.history[later].blocked
}

// The belt moves between events `earlier` and `later`, which are both in the row from `first`.
proof fn moves_after_beginning(sensor: Sensor, first: Int, earlier: Int, later: Int) {
  spec history = sensor.events.history

  require 0 <= first <= earlier <= later <= first + 100, later < history.size
  require sensor.belt.micrometers_between(history[earlier].blocked, history[later].blocked + 1) != 0

  claim not begin_in_one_stop(sensor, first, first + 100)

  never_runs_backward(sensor.belt)
  begins_no_later(sensor, earlier, later)
  if first + 100 < history.size { begins_no_later(sensor, later, first + 100) }
}

// Event `last` begins in a stop that began at `began`, and those before `next` begin before that.
proof fn skip_to_stop(sensor: Sensor, last: Int, next: Int, began: Int) {
  spec history = sensor.events.history

  require 100 <= last < history.size, 0 <= next <= history.size, began <= history[last].blocked
  require next <= last - 100 or history[next - 1].blocked < began
  require every start in 0..began {
    sensor.belt.micrometers_between(start, history[last].blocked + 1) != 0
  }

  claim are_quiet(sensor, last - 100, next)

  prove every first in last - 100..next { not begin_in_one_stop(sensor, first, first + 100) } by {
    moves_after_beginning(sensor, first, next - 1, last)
  }
}

// The belt runs steadily from when event `last` begins, until any others before `next` have
// cleared.
proof fn skip_while_running(sensor: Sensor, last: Int, next: Int, until: Int) {
  spec history = sensor.events.history

  require 100 <= last < next <= history.size, next == last + 1 or history[next - 1].cleared <= until
  require sensor.belt.speed_before(history[last].blocked + 1) != 0
  require sensor.belt.is_steady(history[last].blocked, until)

  claim are_quiet(sensor, last - 100, next)

  prove every first in last - 100..next { not begin_in_one_stop(sensor, first, first + 100) } by {
    if first <= last {
      moves_after_beginning(sensor, first, last, last)
    } else {
      keeps_its_speed(sensor.belt, history[last].blocked, history[first].blocked, until)
      moves_after_beginning(sensor, first, first, first)
    }
  }
}
