// Which correction of the thickness would suit the most positions in the next run.
import ./correction { Forecast, Reach, verdict_at }
import ./survey { Bounds }

pub data Advice {
  step: Int,
  range: Bounds,  // the unbroken steps around it, which all pass as many positions
  passes: Int,
  gains: Int,   // positions that would start to pass
  losses: Int,  // positions that would stop passing
}

fn passes_with(forecast: Forecast?, step: Int) -> Bool { verdict_at(forecast, step) is :passing }

// There's one of `forecasts` for each position. Returns none if none of them passes at any step.
pub fn advise(forecasts: [Forecast?], reach: Reach) -> Advice? {
  counts = List.filled_by(2 * reach + 1, at => {
    forecasts.count(forecast => passes_with(forecast, at - reach))
  })

  range = best_range(counts, reach)
  step = (range.low + range.high) / 2  // This rounds toward 0.
  passes = counts[reach + step]
  if passes == 0 { return none }

  gains = forecasts.count(forecast => passes_with(forecast, step) and not passes_with(forecast, 0))
  losses = forecasts.count(forecast => passes_with(forecast, 0) and not passes_with(forecast, step))
  Advice { step, range, passes, gains, losses }
}

// `counts` has how many positions would pass at each step, from the thinnest.
fn best_range(counts: [Int], reach: Reach) -> Bounds {
  most = counts.max() else panic("step 0 is always tried")
  ranges = ranges_where(counts.map(count => count == most), reach)
  ranges.min_by(rank) else panic("some step has the most")
}

// Best is the range that holds 0, then the longest, the one whose middle is nearest to 0, and the
// thinner.
fn rank(range: Bounds) -> (Bool, Int, Int, Int) {
  holds_zero = range.low <= 0 <= range.high
  (not holds_zero, range.low - range.high, (range.low + range.high).abs(), range.low)
}

pub fn passing_ranges(forecast: Forecast?, reach: Reach) -> List<Bounds> {
  ranges_where(List.filled_by(2 * reach + 1, at => passes_with(forecast, at - reach)), reach)
}

// The unbroken ranges of the steps that are marked, in rising order. The first mark is for -reach.
fn ranges_where(marks: [Bool], reach: Reach) -> List<Bounds> {
  var ranges = List<Bounds>()
  for at, is_marked in marks {
    if not is_marked { continue }
    step = at - reach
    if edit ranges.last() is some(last) and last.high + 1 == step {
      last.high = step
    } else {
      ranges.push(Bounds { low: step, high: step })
    }
  }

  ranges
}
