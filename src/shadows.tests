import ./plain_reports { plain_shadows }
import ./scenes { chaos, traffic }

test "any range of events gives the plain shadows" (seed: Int, start: u8, count: u8) {
  [from, to, ..] = (if seed % 2 == 0 { chaos(seed) } else { traffic(seed, 40) }).sensors else return
  first = min(Int(start) % 8, from.events.size)
  end = min(first + count, from.events.size)
  expect departure_shadows(from, to, first, end).list() == plain_shadows(from, to)[first..end]
  expect arrival_shadows(from, first, end).list() == plain_shadows(from, from)[first..end]
}
