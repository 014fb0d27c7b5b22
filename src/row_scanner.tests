import random

const known: List<Text> = [
  "A",
  "AA",
  "\u{e9}",
  "eight_ch",
  "nine_char",
  "sixteen_letters_",
  "seventeen_letters",
  "a,b",
  "\"q",
]

fn scanned(lines: Str) -> List<Row?> {
  text = concat(["\r".repeat(margin), lines, ",1\n,".repeat(margin)])
  var rows = List.filled<Row?>(lines.count("\n"), none)
  next_line = scan_rows(
    text,
    margin,
    margin + lines.size,
    0,
    Names.new(known),
    _ => none,
    (row, line) => { rows[line] = row },
  )

  expect next_line == rows.size
  rows
}

fn plain_number(cell: Str, whole_digits: Int) -> Int? {
  (whole, fraction) = cell.cut('.')
  decimals = fraction else "0"
  if whole.size != whole_digits or decimals.size > 3 { return none }
  (try whole.parse_digits(10)) * 1000 + (try decimals.parse_digits(10)) * 10.pow(3 - decimals.size)
}

fn plain_row(line: Str, whole_digits: [Int; 2]) -> Row? {
  [name, first, second] = line.trim_suffix("\r").split(',').list() else return none
  if name.size > 16 or name.has('"') { return none }
  Row {
    place: try known.find_where(each => each == name),
    first: try plain_number(first, whole_digits[0]),
    second: try plain_number(second, whole_digits[1]),
  }
}

fn random_digits(edit rng: random.Rng, count: Int) -> Text {
  List.filled_by(count, _ => "{rng.below(10)}").join("")
}

fn random_number(edit rng: random.Rng, usual_digits: Int) -> Text {
  whole = random_digits(edit rng, if rng.chance(0.1) { rng.below(20) } else { usual_digits })
  if rng.chance(0.2) { whole } else { "{whole}.{random_digits(edit rng, rng.below(5))}" }
}

fn random_line(edit rng: random.Rng, whole_digits: [Int; 2]) -> Text {
  if rng.chance(0.05) { return ",1".repeat(rng.below(3) * rng.below(40)) }

  name = known[rng.below(known.size)]
  var line = "{name},{random_number(edit rng, whole_digits[0])},{random_number(edit rng, whole_digits[1])}{if rng.chance(0.2) { "\r" } else { "" }}"
  at = rng.below(line.size + 1)
  if rng.chance(0.3) and line.slice(0, at) is not none {
    line.insert(at, ["/", ":", ".", ",", " ", "-", "\r", "\u{0}", "\u{b0}", "s"][rng.below(10)])
  }

  line
}

test "numbers are read in thousandths" {
  expect scanned("A,0,180000000000.25\nAA,1.5,999999999999.999\r\n\nA,1.,180000000000\n") == [
    Row { place: 0, first: 0, second: 180_000_000_000_250 },
    Row { place: 1, first: 1500, second: 999_999_999_999_999 },
    none,
    none,
  ]
}

test "just the simple rows with numbers as wide as the first row's are recognized" (seed: Int) {
  var rng = random.new(seed)
  widths = [1 + rng.below(12), 1 + rng.below(12)]
  lines = ["A,{"1".repeat(widths[0])},{"2".repeat(widths[1])}"]
    + List.filled_by(rng.below(batch_rows), _ => random_line(edit rng, widths))
  expect scanned(lines.map(line => line + "\n").join(""))
    == lines.map(line => plain_row(line, widths))
}

test "a batch can be all newlines" {
  expect scanned("\n".repeat(500) + "A,1,2\n").last()
    == some(Row { place: 0, first: 1000, second: 2000 })
}

test "names that share a slot are told apart" {
  many = List.filled_by(3000, n => "s{n}")
  lines = many.map(name => "{name},1,2\n").join("")
  text = concat([" ".repeat(margin), lines, " ".repeat(margin)])
  _ = scan_rows(
    text,
    margin,
    margin + lines.size,
    0,
    Names.new(many),
    _ => panic("it's simple"),
    (row, line) => { expect row.place == line },
  )
}
