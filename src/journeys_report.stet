// Lists each bag's steps, as CSV. First come the bags that passed the first sensor, in order, and
// then those first seen at each later one.
import ./conveyor { Conveyor, Sensor }
import ./event_log { Cursor }
import ./journey { Doubt, Identity }
import ./section { Outcome }
import ./sheet { Era, Label, make_room, put_label, put_number, row_room }
import ./tracking { Crossing, Ferry, Place }

pub const journeys_header = "bag,sensor,outcome,line,blocked_s,cleared_s,identity,doubt\n"

// The length of a typical row, besides its sensor's name.
const usual_row_size = 68

// A sensor's cell and the next, for a bag that entered the line there and for each outcome. `room`
// is enough for any of its rows.
type Labels { entered: Label, by_outcome: List<Label>, room: Size }

fn Labels.new(sensor: Sensor) -> Labels {
  name = sensor.name_cell()
  Labels {
    entered: Label.new("{name},entered,"),
    by_outcome: Outcome.all.map(outcome => Label.new("{name},{outcome.name},")),
    room: name.size + row_room,
  }
}

// `labels` has an item for each sensor, and `uncertain` for each doubt.
pub type JourneysReport {
  sensors: [Sensor],
  crossings: [Crossing],
  labels: List<Labels>,
  certain: Label,
  uncertain: List<Label>,
}

pub fn JourneysReport.new(conveyor: Conveyor, crossings: [Crossing]) -> JourneysReport {
  JourneysReport {
    sensors: conveyor.sensors,
    crossings,
    labels: conveyor.sensors.map(sensor => Labels.new(sensor)),
    certain: Label.new("certain,\n"),
    uncertain: Doubt.all.map(doubt => Label.new("uncertain,{doubt.name}\n")),
  }
}

// Items `first..end` of the bags that were first seen at one sensor. Those at earlier sensors took
// `numbers_used` numbers.
pub data Page { sensor: Size, first: Size, end: Size, numbers_used: Size }

// Returns the pages in order. Each has about `rows` rows at most, unless one journey has more.
pub fn JourneysReport.pages(self, rows: Size = 8192) -> List<Page> {
  var pages = List<Page>(), numbers_used: Size = 0
  for sensor in 0..@sensors.size {
    count = if sensor == 0 {
      @sensors[0].events.size
    } else {
      @crossings[sensor - 1].newcomers.size
    }

    size = max(rows / (@sensors.size - sensor), 1)
    for first in 0..count by size {
      pages.push(Page { sensor, first, end: min(first + size, count), numbers_used })
    }

    numbers_used += count
  }

  pages
}

// A page's progress at one sensor, and through the section that leads to it.
type Station { ferry: Ferry = Ferry.new(), cursor: Cursor = Cursor.new() }

pub simd fn JourneysReport.rows(self, page: Page) -> List<u8> {
  row_sizes = @sensors[page.sensor..].sum(sensor => sensor.name.size + usual_row_size)
  var sheet = List.filled((page.end - page.first) * row_sizes, u8(0)), at: Size = 0, era = Era.new()
  var stations = List.filled(@sensors.size - page.sensor, Station {})
  for bag in page.first..page.end {
    var number = [u8(0); 32]
    number_size = put_number(edit number, 0, page.numbers_used + bag + 1, ',')

    var place = Place { event: bag, seat: 0 }, identity = Identity.new(), outcome: Outcome? = none
    if page.sensor > 0 {
      newcomer = @crossings[page.sensor - 1].newcomers[bag]
      (place.event, outcome) = (newcomer.event, newcomer.outcome)
      identity.add_step(newcomer.outcome)
    }

    for step, edit station in stations {
      sensor = page.sensor + step
      if step > 0 {
        crossing = @crossings[sensor - 1]
        latest = station.ferry.carry(crossing, edit place)
        identity.add_step(
          latest,
          latest is :matched | :slipped and crossing.is_crowded(place.event),
        )
        outcome = latest
      }

      labels = @labels[sensor]
      make_room(edit sheet, at, labels.room)
      sheet[at..at + number.size].copy_from(number)
      at = put_label(
        edit sheet,
        at + number_size,
        if outcome is some(known) { labels.by_outcome[Int(known)] } else { labels.entered },
      )

      is_lost = outcome is some(:vanished | :still_on_belt)
      if is_lost {
        sheet[at..at + 3].copy_from(",,,")
        at += 3
      } else {
        station.cursor.move_to(@sensors[sensor].events, place.event)
        at = put_number(edit sheet, at, station.cursor.line, ',')
        at = era.put_time(edit sheet, at, station.cursor.blocked)
        at = era.put_time(edit sheet, at, station.cursor.cleared)
      }

      at = put_label(
        edit sheet,
        at,
        if identity.doubt is some(doubt) { @uncertain[Int(doubt)] } else { @certain },
      )
      if is_lost { break }
    }
  }

  sheet.truncate(at)
  sheet
}
