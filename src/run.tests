import ./sheet { Mistake }

test "a chamber keeps its shape" {
  run = parse("uncertainty 0.02\nrow . top\nrow\nrow L-1 . R_1  # by the door\n")
  expect run == Run { uncertainty: 20_000, rows: [[none, "top"], [], ["L-1", none, "R_1"]] }
  expect run.positions() == ["top", "L-1", "R_1"]
}

test "a mistake is named by its line" {
  (line, message) = each(
    ("uncertainty 0.1", "uncertainty is given twice"),
    ("row a1", "two positions are named a1"),
    ("row ../B1", "../B1 isn't a name made of letters, digits, - and _"),
    ("B1 B2", "expected uncertainty PERCENT, or row and the names of positions"),
  )
  expect parse("uncertainty 0.02\nrow A1\n{line}") fails Mistake { line_number: 3, message }
}

test "the uncertainty is never assumed, and never negative" {
  expect parse("row A1") fails sheet.omission("uncertainty is missing")
  expect parse("uncertainty -0.02\nrow A1") fails Mistake { line_number: 1, .. }
}

test "an empty chamber is refused" {
  expect parse("uncertainty 0\nrow . .") fails sheet.omission("the chamber has no positions")
}
