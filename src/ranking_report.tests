import ./bulk_input { BulkReader, Sizes, read_from_bytes }
import ./plain_reports { plain_tallies }
import ./printed { small_spacing }
import ./ranking { tally_sections, tally_while_reading }
import ./scenes { any_scene, traffic, usual }

fn cells(conveyor: Conveyor, tallies: [Tally]) -> List<Text> {
  tallies.map(tally => ranking_row(conveyor, tally)[2..].join(" "))
}

test "each section's counts and median are the plain ones" (seed: Int) {
  (conveyor, settings) = any_scene(seed)
  expect cells(conveyor, tally_sections(conveyor, settings, small_spacing))
    == plain_tallies(conveyor, settings)
}

test "they're the same if they're tallied while the events are read" (
  seed: Int,
  is_by_time: Bool,
  stripe: u8,
) {
  whole = traffic(seed, 300)
  var rows = whole.sensors.flat_map(sensor => {
    sensor.events.events()
      .map(event => (event.blocked, "{sensor.name},{event.blocked},{event.cleared}\n"))
  })

  if is_by_time { rows.sort_by(row => row.0) }
  events = "sensor,blocked_s,cleared_s\n" + rows.map(row => row.1).join("")
  sensors = "sensor,position_m,speed_m_s\n"
    + whole.sensors.map(sensor => "{sensor.name},{sensor.position},1\n").join("")

  sizes = Sizes { stripe: 200 + 8 * Int(stripe), window: 400, round: 3 }
  reader = BulkReader.new(sensors, none, events.size, sizes, (at, edit buffer) => {
    read_from_bytes(events, at, edit buffer)
  })

  (_, tallies) = tally_while_reading(
    reader,
    (at, edit buffer) => read_from_bytes(events, at, edit buffer),
    usual,
    small_spacing,
  )

  expect tallies == tally_sections(whole, usual, spacing: 1000)
}
