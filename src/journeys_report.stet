// Lists each bag's steps, as CSV. First come the bags that passed the first sensor, in order, and
// then those first seen at each later one.
import ./conveyor { Conveyor, Sensor, are_whole }
import ./event_log { Sighting }
import ./journey { Doubt }
import ./section { Outcome }
import ./sheet { Era, Label, cell_room, put_label, put_number, row_room, start_row }
import ./tracking { Bag, Crossing, Party }

pub const journeys_header = "bag,sensor,outcome,line,blocked_s,cleared_s,identity,doubt\n"

// The length of a typical row, besides its sensor's name.
const usual_row_size = 68

// A row's `heads` are its sensor and its outcome. Each sensor has one for each outcome, and then
// one for a bag that entered the line there. Its `tails` are one for each doubt, and then one for
// none.
pub type JourneysReport {
  sensors: [Sensor],
  crossings: [Crossing],
  heads: List<Label>,
  tails: List<Label>,
}
  claim are_whole(@sensors)

const heads_per_sensor = Outcome.all.size + 1

pub fn JourneysReport.new(conveyor: Conveyor, crossings: [Crossing]) -> JourneysReport {
  proved require are_whole(conveyor.sensors)

  outcomes = Outcome.all.map(outcome => Text(outcome.name)) + ["entered"]
  heads = conveyor.sensors.flat_map(sensor => {
    name = sensor.name_cell()
    outcomes.map(outcome => Label.new("{name},{outcome},"))
  })

  tails = Doubt.all.map(doubt => Label.new("uncertain,{doubt.name}\n")) + [Label.new("certain,\n")]
  JourneysReport { sensors: conveyor.sensors, crossings, heads, tails }
}

// Items `first..end` of the bags that were first seen at one sensor. Those at earlier sensors took
// `numbers_used` numbers.
pub data Page { sensor: Size, first: Size, end: Size, numbers_used: Size }

// Returns the pages in order. Each has about `rows` rows at most, unless one journey has more.
pub fn JourneysReport.pages(self, rows: Size = 8192) -> List<Page> {
  var pages = List<Page>(), numbers_used: Size = 0
  for sensor in 0..@sensors.size {
    count = if sensor == 0 {
      @sensors[0].events.size
    } else {
      @crossings[sensor - 1].newcomers.size
    }

    size = max(rows / (@sensors.size - sensor), 1)
    for first in 0..count by size {
      pages.push(Page { sensor, first, end: min(first + size, count), numbers_used })
    }

    numbers_used += count
  }

  pages
}

// One row. If the bag didn't arrive, `is_lost` is true and it's the bag's last.
type Step {
  sighting: Sighting = Sighting { blocked: 0, cleared: 0, line: 0 },
  head: u32 = 0,
  tail: u8 = 0,
  is_lost: Bool = true,
}

inline fn Step.of(bag: Bag, sensor: Size) -> Step {
  outcome = if bag.outcome is some(latest) { Int(latest) } else { Outcome.all.size }
  doubt = if bag.identity.doubt is some(first) { Int(first) } else { Doubt.all.size }
  Step { head: u32(sensor * heads_per_sensor + outcome), tail: u8(doubt) }
}

fn JourneysReport.party(self, page: Page) -> Party {
  if page.sensor == 0 { return Party.entering(page.first, page.end) }
  Party.of(@crossings[page.sensor - 1].newcomers[page.first..page.end])
}

// Returns room for a step at each sensor from the page's on, for each of its bags in turn. The bags
// are followed a sensor at a time, since that's how the events lie in memory.
fn JourneysReport.steps(self, page: Page) -> List<Step> {
  width = @sensors.size - page.sensor
  var party = @party(page), steps = List.filled(width * (page.end - page.first), Step {})
  for column in 0..width {
    sensor = page.sensor + column
    if column > 0 {
      for bag in @crossings[sensor - 1].carry(edit party) {
        steps[bag.number * width + column] = Step.of(bag, sensor)
      }
    }

    @sensors[sensor].events.pick(party.events, (at, sighting) => {
      bag = party.bags[at]
      steps[bag.number * width + column] = Step { ..Step.of(bag, sensor), sighting, is_lost: false }
    })
  }

  steps
}

pub simd fn JourneysReport.rows(self, page: Page) -> List<u8> {
  row_sizes = @sensors[page.sensor..].sum(sensor => sensor.name.size + usual_row_size)
  var sheet = List.filled((page.end - page.first) * row_sizes + cell_room, u8(0))
  var at: Size = 0
  var era = Era.new()
  var number = page.numbers_used + page.first
  for journey in @steps(page).chunks(@sensors.size - page.sensor) {
    number += 1
    var number_cell = [u8(0); cell_room]
    number_size = put_number(edit number_cell, 0, number, ',')
    for step in journey {
      sheet[at..at + cell_room].copy_from(number_cell)
      at = start_row(edit sheet, at + number_size, @heads[step.head])
      edit row = sheet[at..at + row_room]
      if step.is_lost {
        row[..3].copy_from(",,,")
        at += put_label(edit row, 3, @tails[step.tail])
        break
      }

      var end = put_number(edit row, 0, step.sighting.line, ',')
      end = era.put_time(edit row, end, step.sighting.blocked)
      end = era.put_time(edit row, end, step.sighting.cleared)
      at += put_label(edit row, end, @tails[step.tail])
    }
  }

  sheet.truncate(at)
  sheet
}
