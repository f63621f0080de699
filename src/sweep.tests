import random
import ./model
import ./order { Direction, Statistic }
import ./units { Percentage }

test "a sweep is only sure of what's so at every shift" (seed: u64) {
  var rng = random.new(seed)
  case = model.any_case(edit rng, 1 + rng.below(3))
  tolerances = verdict.tolerances_for(case.spectrum, case.order, case.uncertainty)
  for band in case.order.bands {
    low = rng.below(41) - 20
    shifts = Bounds { low, high: low + rng.below(12) }
    swept = measure(case.spectrum, band, shifts, tolerances)
    surveys = List.filled_by(shifts.high - low + 1, i => {
      survey.measure(case.spectrum, verdict.window_of(band, low + i), tolerances)
    })

    for statistic in Statistic.all {
      for direction in Direction.all {
        for value in 0..30 {
          limit = Limit { statistic, direction, value: Percentage(value) }
          verdicts = surveys.map(found => verdict.judge_limit(found, limit, tolerances.uncertainty))
          if swept.always_passes([limit]) { expect verdicts.all(found => found is :passing) }
          if swept.always_fails([limit]) { expect verdicts.all(found => found is :failing) }
          if swept.never_passes([limit]) { expect not verdicts.has(:passing) }
        }
      }
    }
  }
}
