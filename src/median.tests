test "the median is the middle of all the lags, sorted" (parts: List<List<i8>>, shift: i8) {
  var lags = Lags.new([]), all = List<Int>()
  for part in parts {
    scaled = part.map(step => i32(8 * (Int(step) + shift) + Int(step) % 2))
    lags.add(if part.size % 2 == 0 { Lags.new(scaled) } else { Lags.counted(scaled) })
    for lag in scaled { all.push(lag) }
  }

  expect lags.median() == all.sorted().get(all.size / 2)
}

test "the median lag ignores an outlier" { expect Lags.new([200, 4000, -100]).median() == 200 }
