import random
import ./model
import ./scans

// Judges readings against one limit on the band from 400 to 420 nm, with an uncertainty of 0.02.
fn verdict_on(limit: Str, readings: Str) -> Verdict {
  judge(scans.parse(readings), order.parse("max-gap 10\nband blue 400 420\n{limit}"), 20_000)
}

test verdict_on {
  // Right on the limit, with the uncertainty counted against the piece and then for it.
  "peak <= 0.3", "400,0.1 410,0.28 420,0.1"         => :passing
  "peak <= 0.3", "400,0.1 410,0.280001 420,0.1"     => :remeasure
  "peak <= 0.3", "400,0.1 410,0.32 420,0.1"         => :remeasure
  "peak <= 0.3", "400,0.1 410,0.320001 420,0.1"     => :failing
  "dip >= 99", "400,99.5 410,99.02 420,99.5"        => :passing
  "dip >= 99", "400,99.5 410,98.98 420,99.5"        => :remeasure
  "dip >= 99", "400,99.5 410,98.979999 420,99.5"    => :failing
  "average <= 0.22", "400,0.1 410,0.3 420,0.1"      => :passing
  "average <= 0.22", "400,0.1 410,0.3 420,0.100001" => :remeasure
  "average >= 0.23", "400,0.1 410,0.3 420,0.1"      => :failing

  // A ripple takes the uncertainty twice.
  "ripple <= 0.24", "400,0.1 410,0.3 420,0.1"       => :passing
  "ripple <= 0.23", "400,0.1 410,0.3 420,0.1"       => :remeasure
  "ripple <= 0.16", "400,0.1 410,0.3 420,0.1"       => :remeasure
  "ripple <= 0.15", "400,0.1 410,0.3 420,0.1"       => :failing

  // Rounding a long reading doesn't let it through.
  "peak <= 0.3", "400,0.1 410,0.2800004 420,0.1"    => :remeasure

  // The curve may cross the limit between the last reading and the edge.
  "peak <= 0.3", "400,0.1 410,0.1 419,0.1 421,5"    => :remeasure

  // Part of a band can fail a piece, but never pass it.
  "peak <= 100", "400,0.1 410,0.1"                  => :remeasure
  "peak >= 50", "400,90 410,90"                     => :remeasure
  "peak <= 0.3", "400,0.1 410,5"                    => :failing
  "average <= 0.3", "400,0.1 410,5"                 => :remeasure
  "average <= 0.3", ""                              => :remeasure

  // A faulty reading decides nothing.
  "average <= 0.3", "400,4 410,-999 420,4"          => :remeasure
  "peak <= 0.3", "400,0.1 410,999 420,0.1"          => :remeasure
}

test "verdicts agree with the plain model" (seed: u64) {
  var rng = random.new(seed)
  for _ in 0..20 {
    case = model.any_case(edit rng, 1)
    shift = rng.below(21) - 10
    expect judge(case.spectrum, case.order, case.uncertainty, shift)
      == model.plain_verdict(model.points_of(case.spectrum, shift), case.order, case.uncertainty)
  }
}

test "the model's cases reach every verdict" {
  var rng = random.new(1), verdicts = List<Verdict>()
  for _ in 0..300 {
    case = model.any_case(edit rng, 1)
    verdicts.push(judge(case.spectrum, case.order, case.uncertainty))
  }

  expect Verdict.all.all(wanted => verdicts.count(verdict => verdict == wanted) >= 20)
}

// This is what the uncertainty is for, and it doesn't depend on how the rules apply it.
test "no error within the uncertainty overturns a pass or a failure" (seed: u64) {
  var rng = random.new(seed)
  for _ in 0..20 {
    case = model.any_case(edit rng, 1)
    error = Int(case.uncertainty)
    verdict = judge(case.spectrum, case.order, case.uncertainty)
    truth = model.points_of(case.spectrum)
      .map(point => model.Point { ..point, y: max(0, point.y + rng.below(2 * error + 1) - error) })
    if verdict is not :remeasure { expect model.plain_verdict(truth, case.order, 0) == verdict }
  }
}

test "the worst readings match a plain scan" (seed: u64) {
  var rng = random.new(seed)
  case = model.any_case(edit rng, 1)
  for band in case.order.bands {
    var lowest: model.Point? = none, highest: model.Point? = none
    for point in model.points_of(case.spectrum) {
      if point.x < band.from or point.x > band.to { continue }
      if point.y < (lowest?.y else Int.max_value()) { lowest = point }
      if point.y > (highest?.y else Int.min_value()) { highest = point }
    }

    found = survey.extremes(case.spectrum, window_of(band))
    expect found.map(both => point_of(both.lowest)) == lowest
    expect found.map(both => point_of(both.highest)) == highest
  }
}

fn point_of(reading: survey.Reading) -> model.Point {
  model.Point { x: reading.wavelength, y: reading.value }
}
