import ./plain_reports { plain_aim }
import ./scenes { any_transfer_scene, queuing, scene, two_sensors, usual }
import ./section { Settings, sections_of }

// Returns the event that one transfer is aimed at.
fn aim(transfer: Str, events: Str, sensors: Str = two_sensors, speeds: Str = "") -> Size? {
  conveyor = scene(sensors, events, speeds, transfer)
  sections_of(conveyor, usual)[0].aims.list[0].event
}

test "a transfer is aimed at a shadow that's within the tolerance, ahead or behind" {
  expect aim(each("divert,4,13.7", "divert,4,14.3", "divert,4,14.9"), "A,10,10.6") == 0
  expect aim(each("divert,4,13.699", "divert,4,14.901", "feed,4,14.3"), "A,10,10.6") is none
  expect aim(each("feed,4,13.7", "feed,4,14.9"), "B,20,20.6") == 0
  expect aim(each("feed,4,13.699", "feed,4,14.901", "divert,4,14.3"), "B,20,20.6") is none
}

test "the nearer shadow wins, and a tie goes to the earlier" {
  expect aim("divert,4,14.8", "A,10,10.6 A,11,11.6") == 0
  expect aim("divert,4,14.801", "A,10,10.6 A,11,11.6") == 1
  expect aim("feed,4,14.6", "B,20,20.6 B,20.6,21") == 0

  // Two events on a stopped belt are at the same place.
  expect aim("feed,4,13.9", "B,21,22 B,23,24", speeds: "B,20,0 B,30,1") == 0
  expect aim("feed,4,14.1", "B,21,22 B,23,24", speeds: "B,20,0 B,30,1") == 0
}

test "a divert's shadow began before it, and a feed's after it" {
  expect aim("divert,0.1,10", "A,10,10.6") is none
  expect aim("divert,0.1,10.001", "A,10,10.6") == 0
  expect aim("feed,9.9,20", "B,20,20.6") is none
  expect aim("feed,9.9,19.999", "B,20,20.6") == 0
}

test "a spot travels with its belt" {
  expect aim("divert,4,72.45", "A,10,10.6", speeds: "B,12,0 B,71,2") == 0
  expect aim("divert,4,72.451", "A,10,10.6", speeds: "B,12,0 B,71,2") is none
  expect aim("feed,4,40", "B,63,63.3", speeds: "B,12,0 B,60,2") == 0
}

test "all of a long shadow counts, even where later ones are due" {
  expect aim("feed,4,154", "B,500,700", "A,0,1 B,500,1") == 0

  // The first is 400 m long, and the second is due 201 m behind its front.
  expect aim("divert,4,205.3", "A,0,200 A,201,201.3", "A,0,2 B,10,1") == 0
  expect aim("divert,4,404.3", "A,0,200 A,201,201.3", "A,0,2 B,10,1") == 0
}

test "each transfer is aimed where a look at every shadow would aim it" (seed: Int) {
  (conveyor, settings) = any_transfer_scene(seed)
  for section in sections_of(conveyor, settings) {
    for found in section.aims.list {
      expect (found.spot, found.event) == plain_aim(conveyor, found.transfer, settings)
    }
  }
}

test "however belts queue, a transfer is aimed at the bag that was really there" (seed: Int) {
  conveyor = queuing(seed, 12, has_transfers: true)
  for section in sections_of(conveyor, Settings { ..usual, tolerance: 0 }) {
    expect section.aims.list.filter_map(found => found.event) == List.filled_by(24, at => at / 2)
  }
}
