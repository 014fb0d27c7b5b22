// Chains the sections' alignments into journeys.
import ./conveyor { Conveyor, Sensor }
import ./journey { Journey }
import ./section { Finding, Outcome, Reconciled }
import ./units { Meters }

// A bag in one of a sensor's shadows. `length` is from the last time that it had a shadow to
// itself.
type Rider { journey: Size, event: Size, length: Meters }

// `riders` has the bags that have reached sensor number `place`, from the front to the back.
type Tracker { journeys: List<Journey> = [], place: Size = 0, riders: List<Rider> = [] }

// Returns the bags that passed the first sensor, in order, and then those first seen at each later
// one.
pub fn trace_journeys(conveyor: Conveyor, sections: [Reconciled]) -> List<Journey> {
  var tracker = Tracker {}
  first = conveyor.sensors[0]
  for event in 0..first.events.size { tracker.start(first, none, event) }
  for at, section in sections { tracker.cross(section, conveyor.sensors[at + 1]) }
  take tracker.journeys
}

fn Tracker.cross(edit self, section: Reconciled, to: Sensor) {
  leaving = replace(edit @riders, [])
  @place += 1
  var next: Size = 0
  for finding in section.findings {
    first = next
    end_event = finding.entry.departure + finding.entry.move.departures
    while next < leaving.size and leaving[next].event < end_event { next += 1 }
    @follow(leaving[first..next], finding, to)
  }
}

// Moves on the bags that were in a finding's departures.
fn Tracker.follow(edit self, bags: [Rider], finding: Finding, to: Sensor) {
  arrival = finding.entry.arrival
  match finding.entry.move {
    :pair | :merge => @carry(bags, to, finding, arrival)
    :vanish => for bag in bags { @journeys[bag.journey].add_step(finding.outcome, none) }
    :appear => @start(to, finding.outcome, arrival)

    // What was taken for one bag turns out to be two.
    :split if bags.size == 1 => {
      @carry(bags, to, finding, arrival)
      @start(to, :split, arrival + 1)
    }
    :split => {
      cut = best_cut(
        bags,
        to.length_of(to.events.event(arrival)),
        to.length_of(to.events.event(arrival + 1)),
      )
      @carry(bags[..cut], to, finding, arrival)
      @carry(bags[cut..], to, finding, arrival + 1)
    }
  }
}

fn Tracker.start(edit self, sensor: Sensor, outcome: Outcome?, event: Size) {
  length = sensor.length_of(sensor.events.event(event))
  @riders.push(Rider { journey: @journeys.size, event, length })
  @journeys.push(Journey.new(@place, outcome, u32(event)))
}

fn Tracker.carry(edit self, bags: [Rider], to: Sensor, finding: Finding, event: Size) {
  for bag in bags {
    @journeys[bag.journey].add_step(finding.outcome, u32(event), finding.may_hide_bag)
    length = if bags.size == 1 { to.length_of(to.events.event(event)) } else { bag.length }
    @riders.push(Rider { journey: bag.journey, event, length })
  }
}

// Guesses how many of a shadow's bags are in the front part when it splits. Each part gets at least
// one.
fn best_cut(bags: [Rider], front: Meters, back: Meters) -> Size {
  require bags.size >= 2

  total = bags.sum(bag => bag.length)
  var ahead: Meters = 0, errors = List<Meters>()
  for bag in bags[..bags.size - 1] {
    ahead += bag.length
    errors.push((ahead - front).abs() + (total - ahead - back).abs())
  }

  1 + (errors.find_min_by(error => error.units) else panic("two bags have a cut between them"))
}
