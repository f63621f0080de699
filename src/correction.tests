import random
import ./advice_model
import ./model
import ./scans
import ./units { Wavelength }

fn edges_of(from: Wavelength, to: Wavelength, step: Correction) -> (Int, Int) {
  window = divided_window(Band { name: "band", from, to, limits: [] }, step)
  (window.from, window.to)
}

test edges_of {
  500_000, 520_000, 0              => (500_000, 520_000)
  500_000, 520_000, 100            => (454_545, 472_728)
  500_000, 520_000, -100           => (555_555, 577_778)
  550_000, 660_000, 100            => (500_000, 600_000)
  0, 1, 500                        => (0, 1)
  999_999_999, 1_000_000_000, -500 => (1_999_999_998, 2_000_000_000)
}

test "each step's verdict is the plain model's, for an order with the divided bands" (seed: u64) {
  var rng = random.new(seed)
  case = model.any_case(edit rng, [1, 50, 7000][rng.below(3)])
  reach = Reach([1, 30, 500][rng.below(3)])
  found = forecast(case.spectrum, case.order, case.uncertainty, reach)
  points = model.points_of(case.spectrum)
  for step in -reach..=reach {
    divided = advice_model.divided(case.order, step)
    expect verdict_at(found, step) == model.plain_verdict(points, divided, case.uncertainty)
    expect (outlook_at(found, step) is :unmeasured)
      == advice_model.is_unmeasured(points, divided, case.uncertainty)
  }
}

fn forecast_of(bands: Str, readings: Str, reach: Reach) -> Forecast {
  forecast(scans.parse(readings), order.parse("max-gap 1000000\n{bands}"), 0, reach)
}

test "readings that were rounded are less certain at every step" {
  band = "band green 500 520\npeak <= 0.5"
  step = each(-10, 0, 10)
  expect verdict_at(forecast_of(band, "400,0.5 510,0.5 600,0.5", 10), step) is :passing
  expect verdict_at(forecast_of(band, "400,0.5 510,0.5000001 600,0.5", 10), step) is :remeasure
}

test "a band that's taken beyond the longest wavelength can fail, but can't pass" {
  band = "band far 900000 1000000\npeak <= 1"
  low = forecast_of(band, "0,0.5 950000,0.5 1000000,0.5", 500)
  expect verdict_at(low, 0) is :passing
  expect verdict_at(low, each(-1, -500)) is :remeasure
  expect verdict_at(forecast_of(band, "0,0.5 950000,2 1000000,0.5", 500), -1) is :failing
}

// The bands aren't in order, and the search is from 454.545 to 577.778 nm.
fn is_short(readings: Str) -> Bool {
  forecast_of("band b 510 520\npeak <= 1\nband a 500 505\npeak <= 1", readings, 100).is_short
}

test is_short {
  "454.545,0 577.778,0" => false
  "454.546,0 577.778,0" => true
  "454.545,0 577.777,0" => true
  "nm,%R"               => true
}
