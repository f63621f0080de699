import ./advice_model
import ./order
import ./reader
import ./scans
import ./units { Percentage }

// The middle one of `counts` is for step 0.
fn best_of(counts: [Int]) -> (Int, Int) {
  reach = counts.size / 2
  range = best_range(ByStep(reach, step => counts[reach + step]))
  (range.low, range.high)
}

// Each digit is how many positions pass at a step.
fn range_for(digits: Str) -> (Int, Int) { best_of(digits.bytes.map(digit => Int(digit) - '0')) }

test range_for {
  "111111112" => (4, 4)    // The most passes come first,
  "222020000" => (0, 0)    // then the range that holds 0,
  "222002000" => (-4, -2)  // then the longest,
  "220002200" => (1, 2)    // then the nearest,
  "022000220" => (-3, -2)  // and then the thinner.
  "111111111" => (-4, 4)
}

test "the range is the plain model's, for every pattern of 11 steps" {
  for pattern in 0..1 << 11 {
    counts = List.filled_by(11, at => 1 + (pattern >> at) % 2)
    expect best_of(counts) == advice_model.plain_range(counts)
  }
}

fn forecast_of(readings: Str, uncertainty: Percentage) -> Forecast? {
  wanted = order.parse("max-gap 10\nband green 500 520\npeak <= 0.5")
  correction.forecast(reader.parse(readings), wanted, uncertainty, 100)
}

// A piece that's good from one wavelength to another, and bad right beside those.
fn good_between(from: Int, to: Int) -> Forecast? {
  forecast_of(scans.lines(400, 599, 1, nm => if from <= nm <= to { "0" } else { "9" }), 0)
}

fn advice_of(step: Int, low: Int, high: Int, passes: Int, gains: Int, losses: Int) -> Advice {
  Advice { step, range: Range { low, high }, passes, gains, losses, open_end: none }
}

test "the advice is the middle of the range, rounded toward 0" {
  expect advise([good_between(490, 521)], 100) == advice_of(9, -2, 20, 1, 0, 0)
  expect advise([good_between(490, 520)], 100) == advice_of(10, 0, 20, 1, 0, 0)
  expect advise([good_between(499, 521)], 100) == advice_of(0, -2, 2, 1, 0, 0)
  expect advise([good_between(500, 530)], 100) == advice_of(-9, -18, 0, 1, 0, 0)
  expect advise([good_between(500, 522)], 100) == advice_of(-1, -3, 0, 1, 0, 0)
  expect advise([good_between(498, 521)], 100) == advice_of(1, -2, 4, 1, 0, 0)
}

test "the pieces that pass now count too" {
  (passing, thin) = (good_between(500, 520), good_between(480, 505))
  expect advise([passing, thin, none], 100) == advice_of(0, 0, 0, 1, 0, 0)
  expect advise([passing, thin, thin], 100) == advice_of(35, 30, 41, 2, 2, 1)
}

// The readings are 0 from one wavelength to another, and `beside` is what else the file has.
fn scanned_between(from: Int, to: Int, beside: Str = "") -> Forecast? {
  forecast_of(scans.lines(from, to, 1, _ => "0") + beside, 20_000)
}

fn step_and_end(forecasts: [Forecast?]) -> (Int, Int?) {
  best = advise(forecasts, 100) else panic("something passes")
  (best.step, best.open_end)
}

test "the thickness is kept only if the range's nearer end is where the readings give out" {
  expect step_and_end([scanned_between(490, 521), none]) == (0, -1)
  expect step_and_end([scanned_between(499, 530)]) == (0, 2)
  expect step_and_end([scanned_between(490, 521, "522,-999\n")]) == (0, -1)

  // It's 0 anyway, or isn't in the range.
  expect step_and_end([scanned_between(499, 521)]) == (0, none)
  expect step_and_end([scanned_between(480, 505)]) == (35, none)

  // Beyond that end the piece is fully measured, but too close to its limit.
  expect step_and_end([scanned_between(490, 521, "521.1,0.5\n530,0.5\n")]) == (9, none)

  // What counts is the pieces that stop passing at that end.
  expect step_and_end([scanned_between(490, 521, "521.1,0\n"), good_between(490, 521)]) == (9, none)
  expect step_and_end([scanned_between(400, 521), good_between(490, 530)]) == (0, -1)
  expect step_and_end([scanned_between(490, 530), good_between(400, 521)]) == (9, none)
}

test "there's no advice if nothing would pass" {
  expect advise([good_between(500, 505), none], 100) is none
}
