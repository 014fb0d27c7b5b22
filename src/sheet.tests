fn written(put: fn(edit [u8], Size) -> Size) -> Text {
  var sheet = List.filled(row_room, u8('#'))
  end = put(edit sheet, 3)
  expect sheet.starts_with("###")
  sheet[3..end].utf8_lossy()
}

test "numbers are written as usual, on both sides of each power of ten" {
  number = 10.pow(each(0..=18)) - each(0, 1)
  expect written((edit sheet, at) => put_number(edit sheet, at, number, ' ')) == "{number} "
  signed = number * each(1, -1)
  expect written((edit sheet, at) => put_thousandths(edit sheet, at, signed))
    == "{Seconds.units(signed)},"
}

test "numbers of any size are written as usual" (bits: u32, shift: u8) {
  number = Int(bits) >> (shift % 32)
  expect written((edit sheet, at) => put_number(edit sheet, at, number, '\n')) == "{number}\n"
  expect written((edit sheet, at) => put_thousandths(edit sheet, at, -number))
    == "{Seconds.units(-number)},"
}

test "times are written as usual, as they go in and out of an era" (steps: List<i16>) {
  var era = Era {}
  middle = each(40_000, era_length, 10 * era_length, 1_800_000_012_345, 9_999_999_960_000)
  for step in steps {
    time = middle + step
    expect written((edit sheet, at) => era.put_time(edit sheet, at, time))
      == "{Seconds.units(time)},"
  }
}

test "a label can be of any length" {
  text = "x".repeat(each(0, 1, 32, 33, 100))
  var sheet = copy "###".bytes
  end = start_row(edit sheet, 3, Label.new(text))
  expect sheet[..end] == "###{text}".bytes and sheet.size >= end + row_room
}
