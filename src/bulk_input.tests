import random
import ./input { read_conveyor }
import ./input_files { events_header, sensors_file, speeds_header }

const sensors_csv = sensors_file("A,0,1 B,10,2 \"C,1\",20,1 a_name_too_long_to_scan,30,1")

const cells = ["A", "B", "\"C,1\"", "a_name_too_long_to_scan"]

fn in_bulk(events: [u8], speeds: Str?, sizes: Sizes = Sizes {}) -> Conveyor? {
  BulkReader
      .new(sensors_csv, speeds, events.size, sizes, (at, edit into) => {
        read_from_bytes(events, at, edit into)
      })
      .read_all((at, edit into) => read_from_bytes(events, at, edit into)) catch _ {
    none
  }
}

fn plainly(events: [u8], speeds: Str?) -> Conveyor? {
  read_conveyor(sensors_csv, try events.utf8(), speeds) catch _ { none }
}

// Logs that were packed in different stripes have different runs, so they're unpacked to compare.
fn expect_same(a: Conveyor?, b: Conveyor?) {
  expect a?.sensors.map(sensor => (sensor.belt, sensor.events.events()))
    == b?.sensors.map(sensor => (sensor.belt, sensor.events.events()))
}

fn random_spelling(edit rng: random.Rng, number: Seconds) -> Text {
  match rng.below(12) {
    0 => " {number}"
    1 => "\"{number}\""
    2 => "0{number}"
    3..=7 => number.text().without_trailing_zeros()
    else => "{number}"
  }
}

fn columns_of(header: Str) -> List<Str> { header.trim_end().split(',').list() }

// Writes a valid file, in one of many styles. Each row has a time, and `other` of that time.
fn random_file(edit rng: random.Rng, usual_header: Str, other: fn(Seconds) -> Seconds) -> Text {
  columns = columns_of(usual_header)
  order = [[0, 1, 2], [0, 1, 2], [0, 2, 1], [2, 0, 1]][rng.below(4)]
  ending = ["\n", "\n", "\r\n"][rng.below(3)]
  var lines = List<Text>(), time = Seconds.units([0, 9_999_999_000_000][rng.below(2)])
  for _ in 0..rng.below(60) {
    time += Seconds.units(1000 + 10 * rng.below(300))
    row: List<Text> = [
      cells[rng.below(cells.size)],
      random_spelling(edit rng, time),
      random_spelling(edit rng, other(time)),
    ]
    lines.push(if rng.chance(0.05) { "" } else { order.map(at => row[at]).join(",") })
  }

  if rng.chance(0.3) { rng.shuffle(edit lines) }
  mark = if rng.chance(0.2) { "\u{feff}" } else { "" }
  header = order.map(at => Text(columns[at])).join(",")
  "{mark}{header}{ending}{lines.join(ending)}{if rng.chance(0.7) { ending } else { "" }}"
}

fn random_files(edit rng: random.Rng) -> [List<u8>; 2] {
  [
    random_file(edit rng, events_header, time => time + 0.5).into_bytes(),
    random_file(edit rng, speeds_header, time => Seconds.units(time.units % 7000)).into_bytes(),
  ]
}

fn random_sizes(edit rng: random.Rng) -> Sizes {
  Sizes { stripe: [7, 100, 100_000][rng.below(3)] + rng.below(30), window: 70 + rng.below(300) }
}

test "valid files are read as input.stet reads them, wherever they're cut" (seed: Int) {
  var rng = random.new(seed)
  [events, speeds] = random_files(edit rng)
  conveyor = in_bulk(events, speeds.utf8(), random_sizes(edit rng))
  expect conveyor is not none
  expect_same(conveyor, plainly(events, speeds.utf8()))
}

test "a damaged file is declined, or read as input.stet reads it" (seed: Int) {
  var rng = random.new(seed), files = random_files(edit rng)
  edit damaged = files[rng.below(2)]
  at = rng.below(damaged.size)
  byte = [u8('"'), '\r', '\n', ',', ' ', '-', '.', '9', 'A', 0xff][rng.below(10)]
  match rng.below(3) {
    0 => damaged[at] = byte
    1 => damaged.insert(at, byte)
    else => damaged.truncate(at)
  }

  speeds = files[1].utf8_lossy()
  if in_bulk(files[0], speeds, random_sizes(edit rng)) is some(conveyor) {
    expect_same(conveyor, plainly(files[0], speeds))
  }
}

test "impossible or malformed events are declined" {
  rows =
    each("A,2,2", "A,1,10000000000.001", "Z,1,2", "A,1,3\nA,2,4", "A,1,2\r", "\u{feff}A,1,2", " ")
  expect in_bulk(events_header + rows, none) is none
}

test "impossible speeds are declined" {
  rows = each("A,1,100.001", "A,10000000000.001,1", "A,1,1\nA,1,2")
  expect in_bulk(events_header, speeds_header + rows) is none
}

test "a cell with a line break is declined, even if its lines look like rows" {
  events = "{events_header.trim_end()},note\nA,1,2,\"\nA,3,4,x\nA,5,6,\"\n"
  expect in_bulk(events, none, Sizes { stripe: each(1..30) }) is none
}

// Returns a file with no rows, whose header has the columns that `chosen` has bits for. They're
// chosen from the usual ones and a note.
fn header_of(usual_header: Str, chosen: Int) -> Text {
  var names = List<Str>()
  for at, name in columns_of(usual_header) + ["note"] {
    if (chosen >> at) & 1 == 1 { names.push(name) }
  }

  names.join(",") + "\n"
}

test "both readers take a file with no rows just if its header has every column" {
  (in_events, in_speeds) = (each(0..16), each(0..16))
  events = header_of(events_header, in_events)
  speeds = header_of(speeds_header, in_speeds)
  is_valid = (in_events & in_speeds & 7) == 7
  expect (plainly(events, speeds) is not none) == is_valid
  expect (in_bulk(events, speeds) is not none) == is_valid
}
