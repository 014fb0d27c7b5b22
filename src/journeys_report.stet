// Lists each bag's steps, as CSV. First come the bags that passed the first sensor, in order, and
// then those first seen at each later one.
import ./conveyor { Conveyor, Sensor, are_whole }
import ./event_log { Sighting }
import ./itineraries { BagId, bags_first_seen, events_at, form_a_line, is_seated, stay_in_line }
import ./journey { Doubt }
import ./section { Outcome }
import ./sheet { Era, Label, cell_room, put_label, put_number, row_room, start_row }
import ./tracking { Bag, Crossing, Party, Traveler, are_in_line }

pub const journeys_header = "bag,sensor,outcome,line,blocked_s,cleared_s,identity,doubt\n"

// The length of a typical row, besides its sensor's name.
const usual_row_size = 68

// A row's `heads` are its sensor and its outcome. Each sensor has one for each outcome, and then
// one for a bag that entered the line there. Its `tails` are one for each doubt, and then one for
// none.
pub type JourneysReport {
  sensors: [Sensor],
  crossings: [Crossing],
  heads: List<Label>,
  tails: List<Label>,
}
  claim are_whole(@sensors) and cross_between(@crossings, @sensors)

// The crossings lead from each sensor's events to the next one's.
pub spec fn cross_between(crossings: [Crossing], sensors: [Sensor]) -> Bool {
  form_a_line(crossings)
    and sensors.size == crossings.size + 1
    and every s in 0..sensors.size { events_at(crossings, s) == sensors[s].events.size }
}

const heads_per_sensor = Outcome.all.size + 1

pub fn JourneysReport.new(conveyor: Conveyor, crossings: [Crossing]) -> JourneysReport {
  proved require are_whole(conveyor.sensors), cross_between(crossings, conveyor.sensors)

  outcomes = Outcome.all.map(outcome => Text(outcome.name)) + ["entered"]
  heads = conveyor.sensors.flat_map(sensor => {
    name = sensor.name_cell()
    outcomes.map(outcome => Label.new("{name},{outcome},"))
  })

  tails = Doubt.all.map(doubt => Label.new("uncertain,{doubt.name}\n")) + [Label.new("certain,\n")]
  JourneysReport { sensors: conveyor.sensors, crossings, heads, tails }
}

// Items `first..end` of the bags that were first seen at one sensor. Those at earlier sensors took
// `numbers_used` numbers.
pub data Page { sensor: Size, first: Size, end: Size, numbers_used: Size }

spec fn Page.has(self, bag: BagId) -> Bool { bag.sensor == @sensor and @first <= bag.item < @end }

spec fn Page.bag(self, number: Int) -> BagId { BagId { sensor: @sensor, item: @first + number } }

// The number of bags that were first seen before this sensor.
spec fn bags_before(crossings: [Crossing], sensor: Int) -> Int {
  if sensor <= 0 {
    0
  } else {
    bags_before(crossings, sensor - 1) + bags_first_seen(crossings, sensor - 1)
  }
}

// Returns the pages in order. Each has about `rows` rows at most, unless one journey has more.
pub fn JourneysReport.pages(self, rows: Size = 8192) -> List<Page> {
  // Each bag is on exactly one page, whose numbers follow those of the earlier sensors' bags.
  claim every bag: BagId {
    result.count(page => page.has(bag))
      == Int(0 <= bag.item < bags_first_seen(@crossings, bag.sensor))
  }

  claim every page in result { page.numbers_used == bags_before(@crossings, page.sensor) }

  var pages = List<Page>(), numbers_used: Size = 0
  for sensor in 0..@sensors.size {
    invariant numbers_used == bags_before(@crossings, sensor)

    count = if sensor == 0 {
      @sensors[0].events.size
    } else {
      @crossings[sensor - 1].newcomers.size
    }

    size = max(rows / (@sensors.size - sensor), 1)
    var first: Size = 0
    while first < count {
      invariant every bag: BagId {
        pages.count(page => page.has(bag)) == Int(
          (bag.sensor < sensor and 0 <= bag.item < bags_first_seen(@crossings, bag.sensor))
            or (bag.sensor == sensor and 0 <= bag.item < first)
        )
      }

      end = min(first + size, count)
      pages.push(Page { sensor, first, end, numbers_used })
      first = end
    }

    numbers_used += count
  }

  pages
}

// One row. If the bag didn't arrive, `is_lost` is true and it's the bag's last.
type Step {
  sighting: Sighting = Sighting { blocked: 0, cleared: 0, line: 0 },
  head: u32 = 0,
  tail: u8 = 0,
  is_lost: Bool = true,
}

// The step has the traveler's outcome and doubt, and the event whose shadow it's in.
spec fn JourneysReport.shows(self, step: Step, traveler: Traveler, sensor: Int) -> Bool {
  outcome = if traveler.outcome is some(latest) { Int(latest) } else { Outcome.all.size }
  doubt = if traveler.doubt() is some(first) { Int(first) } else { Doubt.all.size }
  0 <= sensor < @sensors.size
    and step.head == sensor * heads_per_sensor + outcome
    and step.tail == doubt
    and if traveler.seat is some(seat) {
      not step.is_lost and @sensors[sensor].events.history.get(seat.event) == step.sighting.logged()
    } else {
      step.is_lost
    }
}

// In a table with `width` steps for each bag, this one's step in this column.
spec fn step_at(steps: [Step], width: Int, number: Int, column: Int) -> Step {
  opaque

  steps.get(number * width + column) else Step {}
}

inline fn put_step(edit steps: [Step], width: Size, number: u32, column: Size, step: Step) {
  proved require column < width
  claim every n in 0..1 << 56 {
    every c in 0..width {
      step_at(steps, width, n, c)
        == if n == number and c == column { step } else { step_at(old steps, width, n, c) }
    }
  }

  steps[number * width + column] = step
}

// The table shows one of a page's bags in this column, unless it was lost before then.
spec fn JourneysReport.lists(self, steps: [Step], page: Page, number: Int, column: Int) -> Bool {
  (bag, sensor) = (page.bag(number), page.sensor + column)
  step = step_at(steps, @sensors.size - page.sensor, number, column)
  (column > 0 and bag.at(@crossings, sensor - 1).seat is none)
    or @shows(step, bag.at(@crossings, sensor), sensor)
}

spec fn JourneysReport.lists_up_to(self, steps: [Step], page: Page, columns: Int) -> Bool {
  every number in 0..page.end - page.first {
    every column in 0..columns { @lists(steps, page, number, column) }
  }
}

spec fn JourneysReport.has_reached(self, travelers: [Traveler], page: Page, sensor: Int) -> Bool {
  travelers.size == page.end - page.first and every n in 0..travelers.size {
    page.bag(n).is_seen_by(@crossings, sensor)
      and travelers[n] == page.bag(n).at(@crossings, sensor)
  }
}

inline fn Step.of(bag: Bag, sensor: Size) -> Step {
  outcome = if bag.outcome is some(latest) { Int(latest) } else { Outcome.all.size }
  doubt = if bag.identity.doubt() is some(first) { Int(first) } else { Doubt.all.size }
  Step { head: u32(sensor * heads_per_sensor + outcome), tail: u8(doubt) }
}

fn JourneysReport.party(self, page: Page) -> Party {
  require page.sensor > 0 or page.end <= @sensors[0].events.size
  claim @has_reached(result.travelers, page, page.sensor)

  if page.sensor == 0 { return Party.entering(page.first, page.end) }

  crossing = @crossings[page.sensor - 1]
  Party.of(crossing.newcomers[page.first..page.end], crossing.ends_at_scanner)
}

// Returns room for a step at each sensor from the page's on, for each of its bags in turn. The bags
// are followed a sensor at a time, since that's how the events lie in memory.
fn JourneysReport.steps(self, page: Page) -> List<Step> {
  // Each row of a bag's journey is from the same itinerary, from its first sensor to its last.
  claim @lists_up_to(result, page, @sensors.size - page.sensor)

  width = @sensors.size - page.sensor
  var party = @party(page), steps = List.filled(width * (page.end - page.first), Step {})
  for column in 0..width {
    invariant @has_reached(party.travelers, page, page.sensor + max(column - 1, 0))

    // The columns so far show the same travelers as the party has carried.
    invariant @lists_up_to(steps, page, column)

    if column > 0 { @carry(edit party, edit steps, page, column) }
    @add_sightings(party, edit steps, page, column)
  }

  steps
}

// Moves the party to this column's sensor, and adds the steps of the bags that don't arrive.
inline fn JourneysReport.carry(
  self,
  edit party: Party,
  edit steps: [Step],
  page: Page,
  column: Size,
) {
  proved require 0 < column < @sensors.size - page.sensor
  proved require @has_reached(party.travelers, page, page.sensor + column - 1)
  proved require @lists_up_to(steps, page, column)
  claim @has_reached(party.travelers, page, page.sensor + column)
  claim @lists_up_to(steps, page, column)
  claim every n in 0..party.travelers.size {
    party.travelers[n].seat is not none or @lists(steps, page, n, column)
  }

  sensor = page.sensor + column
  proof can_leave(self, party.travelers, page, sensor - 1)
  lost = @crossings[sensor - 1].carry(edit party)
  for _done, bag in lost {
    invariant every k in 0.._done { @lists(steps, page, lost[k].number, column) }

    put_step(edit steps, @sensors.size - page.sensor, bag.number, column, Step.of(bag, sensor))
  }
}

proof fn can_leave(report: JourneysReport, travelers: [Traveler], page: Page, sensor: Int) {
  require 0 <= sensor < report.crossings.size, report.has_reached(travelers, page, sensor)
  claim are_in_line(travelers)
  claim every n in 0..travelers.size {
    if travelers[n].seat is some(seat) { report.crossings[sensor].has_leaving(seat) }
  } by {
    is_seated(report.crossings, page.bag(n), sensor)
  }

  prove every n in 0..travelers.size {
    every m in 0..n {
      if travelers[m].seat is some(ahead) and travelers[n].seat is some(behind) {
        ahead.is_ahead_of(behind)
      }
    }
  } by {
    stay_in_line(report.crossings, page.bag(m), page.bag(n), sensor)
  }
}

// Adds the steps of the bags that have reached this column's sensor.
inline fn JourneysReport.add_sightings(
  self,
  party: Party,
  edit steps: [Step],
  page: Page,
  column: Size,
) {
  proved require column < @sensors.size - page.sensor
  proved require @has_reached(party.travelers, page, page.sensor + column)
  proved require @lists_up_to(steps, page, column)
  proved require every n in 0..party.travelers.size {
    party.travelers[n].seat is not none or @lists(steps, page, n, column)
  }

  claim @lists_up_to(steps, page, column + 1)

  sensor = page.sensor + column
  @sensors[sensor].events.pick(party.events, (at, sighting) => {
    invariant @lists_up_to(steps, page, column)
    invariant every k in 0..at { @lists(steps, page, party.bags[k].number, column) }
    invariant every n in 0..party.travelers.size {
      party.travelers[n].seat is not none or @lists(steps, page, n, column)
    }

    bag = party.bags[at]
    step = Step { ..Step.of(bag, sensor), sighting, is_lost: false }
    put_step(edit steps, @sensors.size - page.sensor, bag.number, column, step)
  })
}

pub simd fn JourneysReport.rows(self, page: Page) -> List<u8> {
  row_sizes = @sensors[page.sensor..].sum(sensor => sensor.name.size + usual_row_size)
  var sheet = List.filled((page.end - page.first) * row_sizes + cell_room, u8(0))
  var at: Size = 0
  var era = Era.new()
  var number = page.numbers_used + page.first
  for journey in @steps(page).chunks(@sensors.size - page.sensor) {
    number += 1
    var number_cell = [u8(0); cell_room]
    number_size = put_number(edit number_cell, 0, number, ',')
    for step in journey {
      sheet[at..at + cell_room].copy_from(number_cell)
      at = start_row(edit sheet, at + number_size, @heads[step.head])
      edit row = sheet[at..at + row_room]
      if step.is_lost {
        row[..3].copy_from(",,,")
        at += put_label(edit row, 3, @tails[step.tail])
        break
      }

      var end = put_number(edit row, 0, step.sighting.line, ',')
      end = era.put_time(edit row, end, step.sighting.blocked)
      end = era.put_time(edit row, end, step.sighting.cleared)
      at += put_label(edit row, end, @tails[step.tail])
    }
  }

  sheet.truncate(at)
  sheet
}
