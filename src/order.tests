import random
import ./model
import ./samples
import ./sheet { Mistake }

test "an order is read with its bands and limits" {
  order = parse("""
    # Lens 7
    max-gap 2.5

    band visible 420 680  # the main band
      average <= 0.5
      ripple <= 0.25
    band laser 1063.5 1064.5
      dip >= 99
    """)
  expect order.max_gap == 2500
  expect order.bands.map(band => (band.name, Int(band.from), Int(band.to)))
    == [("visible", 420_000, 680_000), ("laser", 1_063_500, 1_064_500)]
  expect order.bands[0].limits == [
    Limit { statistic: :average, direction: :at_most, value: 500_000 },
    Limit { statistic: :ripple, direction: :at_most, value: 250_000 },
  ]
  expect order.bands[1].limits
    == [Limit { statistic: :dip, direction: :at_least, value: 99_000_000 }]
}

test "an order reads back with every limit under its own band" (seed: u64) {
  var rng = random.new(seed)
  written = model.any_case(edit rng, 1 + rng.below(10_000)).order
  expect parse(model.order_text(written)) == written
}

test "whatever ends its lines, an order keeps every limit or is refused" (seed: u64) {
  var rng = random.new(seed)
  written = model.any_case(edit rng, 50).order
  for _ in 0..20 {
    found = parse(samples.pasted(edit rng, model.order_text(written))) catch _ { continue }
    expect found == written
  }
}

test "a line that isn't understood is never skipped" {
  (line, message) = each(
    ("peek <= 1", "peek isn't average, peak, dip or ripple"),
    ("peak < 1", "< isn't <= or >="),
    ("peak <= 101", "101 isn't a number from 0 to 100, with at most 6 decimals"),
    ("peak<=1", "expected max-gap NM, band NAME FROM TO, or a limit like peak <= 1"),
    ("band red 600", "expected max-gap NM, band NAME FROM TO, or a limit like peak <= 1"),
    ("band red 700 600", "a band has to end above where it starts"),
    ("band red 600 600", "a band has to end above where it starts"),
    ("band red 600 x", "x isn't a number from 0 to 1000000, with at most 3 decimals"),
    ("band blue 600 700", "two bands are named blue"),
    ("max-gap 3", "max-gap is given twice"),
  )
  expect parse("max-gap 2\nband blue 400 500\npeak <= 1\n{line}\n") fails Mistake {
    line_number: 4,
    message,
  }
}

test "an incomplete order is refused" {
  expect parse("") fails sheet.omission("the order has no bands")
  expect parse("max-gap 2\nband blue 400 500") fails sheet.omission("band blue has no limits")
  expect parse("band blue 400 500\npeak <= 1") fails sheet.omission("max-gap is missing")
  expect parse("peak <= 1") fails Mistake {
    line_number: 1,
    message: "a limit needs a band above it",
  }

  expect parse("max-gap 0") fails Mistake {
    line_number: 1,
    message: "max-gap has to be more than 0",
  }
}
