import ./bulk_input { Sizes, read_from_bytes, read_in_bulk }
import ./plain_reports { plain_tallies }
import ./printed { small_spacing }
import ./ranking { Tallier }
import ./scenes { any_scene, traffic, usual }

fn cells(conveyor: Conveyor, tallies: [Tally]) -> List<Text> {
  tallies.map(tally => ranking_row(conveyor, tally)[2..].join(" "))
}

test "each section's counts and median are the plain ones" (seed: Int) {
  (conveyor, settings) = any_scene(seed)
  expect cells(conveyor, Tallier.new(settings, small_spacing).finish(conveyor))
    == plain_tallies(conveyor, settings)
}

test "they're the same if they're tallied while the events are read" (
  seed: Int,
  is_by_time: Bool,
  stripe: u8,
) {
  whole = traffic(seed, 300)
  var rows = whole.sensors.flat_map(sensor => {
    sensor.events.events()
      .map(event => (event.blocked, "{sensor.name},{event.blocked},{event.cleared}\n"))
  })

  if is_by_time { rows.sort_by(row => row.0) }
  events = "sensor,blocked_s,cleared_s\n" + rows.map(row => row.1).join("")
  sensors = "sensor,position_m,speed_m_s\n"
    + whole.sensors.map(sensor => "{sensor.name},{sensor.position},1\n").join("")

  var tallier = Tallier.new(usual, small_spacing)
  sizes = Sizes { stripe: 200 + 8 * Int(stripe), window: 400, round: 3 }
  conveyor = read_in_bulk(
    sensors,
    none,
    events.size,
    sizes,
    (offset, edit buffer) => read_from_bytes(events, offset, edit buffer),
    (edit so_far) => tallier.catch_up(edit so_far),
  )

  expect tallier.finish(conveyor) == Tallier.new(usual, spacing: 1000).finish(whole)
}
