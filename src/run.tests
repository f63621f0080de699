import random
import ./samples
import ./sheet { Mistake }

test "a chamber keeps its shape" {
  run = parse("uncertainty 0.02\nrow . top\nrow\nrow L-1 . R_1  # by the door\n")
  expect run == Run { uncertainty: 20_000, rows: [[none, "top"], [], ["L-1", none, "R_1"]] }
  expect run.positions() == ["top", "L-1", "R_1"]
}

const gaps: List<Text> = [" ", "  ", "\t"]
const endings: List<Text> = ["", "", " #", "\t#\tZ9", " # Z9 and #2 are out # today"]

// Usually a good name, and otherwise one with any printable byte put in it. That's often a #.
fn any_label(edit rng: random.Rng, name: Str) -> Text {
  if rng.below(8) > 0 { return "{name}" }
  stray = if rng.below(2) == 0 { u8('#') } else { u8(33 + rng.below(94)) }
  at = rng.below(name.size + 1)
  "{name[..at]}{Char(stray)}{name[at..]}"
}

test "every name before a row's comment is in the chamber, or the sheet is refused" (seed: u64) {
  var rng = random.new(seed), text = "#run 7\nuncertainty 0.02#percent\n"
  var labels = List<(Text, Int)>()
  for row in 0..=rng.below(3) {
    text.add("{gaps[rng.below(gaps.size)]}row")
    for column in 0..=rng.below(4) {
      label = any_label(edit rng, "R{row}C{column}")
      labels.push((label, row + 3))
      text.add("{gaps[rng.below(gaps.size)]}{label}")
    }

    text.add("{endings[rng.below(endings.size)]}\n")
  }

  allowed = ascii_set_where(c => c is 'a'..='z' | 'A'..='Z' | '0'..='9' | '-' | '_')
  if labels.first_where(((label, _)) => label.skip(0, allowed) < label.size) is some((word, line)) {
    message = "{word} isn't a name made of letters, digits, - and _"
    expect parse(text) fails Mistake { line_number: line, message }
  } else {
    expect parse(text).positions().map(name => copy name) == labels.map(((label, _)) => label)
  }
}

test "whatever ends its lines, a sheet keeps every name and setting or is refused" (seed: u64) {
  var rng = random.new(seed)
  text = "uncertainty 0.02\nrow A1 A2\nrow B1\nskip 859 861\ndecimal comma\n"
  written = parse(text)
  for _ in 0..20 {
    found = parse(samples.pasted(edit rng, text)) catch _ { continue }
    names = found.positions()
    expect written.positions().all(name => names.has(name))

    // A setting that a form feed joins to a row is on the map instead, as in the next test.
    expect found == Run {
      uncertainty: written.uncertainty,
      decimal_mark: if names.has("decimal") { :point } else { written.decimal_mark },
      skips: if names.has("skip") { [] } else { written.skips },
      rows: found.rows,
    }
  }
}

test "outside a comment a form feed is a blank, so what follows it on a row is on the map" {
  expect parse("uncertainty 0.02\nrow B1\u{c}skip 859 861\n")
    == Run { uncertainty: 20_000, rows: [["B1", "skip", "859", "861"]] }
}

test "a mistake is named by its line" {
  (line, message) = each(
    ("uncertainty 0.1", "uncertainty is given twice"),
    ("row a1", "two positions are named a1"),
    ("row ../B1", "../B1 isn't a name made of letters, digits, - and _"),
    ("row B1#2\u{c}B2", "B1#2 isn't a name made of letters, digits, - and _"),
    ("decimal", "expected decimal comma"),
    ("decimal point", "expected decimal comma"),
    ("decimal comma please", "expected decimal comma"),
    ("skip", "expected skip FROM TO"),
    ("skip 859 860 861", "expected skip FROM TO"),
    ("skip 859 # 861", "expected skip FROM TO"),
    ("skip -1 861", "-1 isn't a number from 0 to 1000000, with at most 3 decimals"),
    ("skip 859,5 861", "859,5 isn't a number from 0 to 1000000, with at most 3 decimals"),
    ("skip 0 1000000.001", "1000000.001 isn't a number from 0 to 1000000, with at most 3 decimals"),
    ("skip 860.001 860", "a skip can't end below where it starts"),
    ("B1 B2", "expected uncertainty PERCENT, or row and the names of positions"),
  )
  expect parse("uncertainty 0.02\nrow A1\n{line}") fails Mistake { line_number: 3, message }
}

test "the uncertainty is never assumed, and never negative" {
  expect parse("row A1") fails sheet.omission("uncertainty is missing")
  expect parse("uncertainty -0.02\nrow A1") fails Mistake { line_number: 1, .. }
}

test "decimal comma may be on any line, and the sheet keeps its own points" {
  text = each(
    "decimal comma\nuncertainty 0.02\nrow A1",
    "uncertainty 0.02\n  decimal\tcomma  # set up for Germany\nrow A1",
    "uncertainty 0.02\nrow A1\ndecimal comma",
  )
  expect parse(text) == Run { uncertainty: 20_000, decimal_mark: :comma, rows: [["A1"]] }
  expect parse(text.replace("0.02", "0,02")) fails Mistake { .. }
}

test "skip may be on any lines, which keep their order" {
  run = parse("skip 8.6e2 860.000#detector\nuncertainty 0.02\nrow skip\n\tskip  0 1000000")
  expect run.skips
    == [Stretch { from: 860_000, to: 860_000 }, Stretch { from: 0, to: 1_000_000_000 }]
  expect run.positions() == ["skip"]
}

test "an empty chamber is refused" {
  expect parse("uncertainty 0\nrow . .") fails sheet.omission("the chamber has no positions")
}
