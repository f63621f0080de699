test "ranges have just the marked steps, and are as long as they can be" (marks: [Bool; 9]) {
  ranges = ranges_where(4, step => marks[4 + step])
  for at, is_marked in marks {
    expect ranges.count(range => range.low <= at - 4 <= range.high) == Int(is_marked)
  }

  for i in 1..ranges.size { expect ranges[i - 1].high + 1 < ranges[i].low }
}

test "each step has its own value" {
  values = ByStep(3, step => step * step - step)
  expect values.at(-3) == 12 and values.at(0) == 0 and values.at(3) == 6
  expect values.max() == 12
}
