// Which correction of the thickness would suit the most positions in the next run.
import ./correction { Forecast, Reach, outlook_at, verdict_at }
import ./survey { Bounds }

pub data Advice {
  step: Int,
  range: Bounds,  // the unbroken steps around it, which all pass as many positions
  passes: Int,
  gains: Int,      // positions that would start to pass
  losses: Int,     // positions that would stop passing
  open_end: Int?,  // The thickness is kept because the scans can't show what's beyond this end.
}

fn passes_with(forecast: Forecast?, step: Int) -> Bool { verdict_at(forecast, step) is :passing }

spec fn number_passing(forecasts: [Forecast?], step: Int) -> Int {
  forecasts.count(forecast => verdict_at(forecast, step) is :passing)
}

// How many positions would pass at each step, from the thinnest.
fn count_passes(forecasts: [Forecast?], reach: Reach) -> List<Int> {
  claim result.size == 2 * reach + 1
  claim every step in -reach..reach + 1 { result[reach + step] == number_passing(forecasts, step) }

  List.filled_by(2 * reach + 1, at => {
    forecasts.count(forecast => passes_with(forecast, at - reach))
  })
}

// There's one of `forecasts` for each position. Returns none if none of them passes at any step.
pub fn advise(forecasts: [Forecast?], reach: Reach) -> Advice? {
  claim (result is none) == every step in -reach..reach + 1 { number_passing(forecasts, step) == 0 }

  // No correction that's tried passes more positions than the advised one.
  claim if result is some(best) {
    every step in -reach..reach + 1 { number_passing(forecasts, step) <= best.passes }
  }

  claim if result is some(best) {
    -reach <= best.range.low <= best.step <= best.range.high <= reach
      and every step in best.range.low..best.range.high + 1 {
        number_passing(forecasts, step) == best.passes
      }
  }

  // Following the advice never loses more positions than it gains.
  claim if result is some(best) {
    best.gains - best.losses == best.passes - number_passing(forecasts, 0)
      and best.losses <= best.gains
  }

  // It only moves away from a thickness that's as good if some piece was seen to stop passing on
  // the near side, and not just to go unmeasured.
  claim if result is some(best) and best.step != 0 and best.range.low <= 0 <= best.range.high {
    (end, beyond) = if best.step > 0 {
      (best.range.low, best.range.low - 1)
    } else {
      (best.range.high, best.range.high + 1)
    }

    any forecast in forecasts {
      passes_with(forecast, end) and outlook_at(forecast, beyond) is :marginal | :failing
    }
  }

  counts = count_passes(forecasts, reach)
  range = best_range(counts, reach)
  middle = (range.low + range.high) / 2  // This rounds toward 0.
  open_end = find_open_end(forecasts, range, middle)
  step = if open_end is none { middle } else { 0 }
  passes = counts[reach + step]
  if passes == 0 { return none }

  (gains, losses) = changes(forecasts, step)
  Advice { step, range, passes, gains, losses, open_end }
}

// The end nearer to 0 of a range that holds 0, if it's only an end for want of readings. The other
// end is further out, so the step beyond this one was tried.
fn find_open_end(forecasts: [Forecast?], range: Bounds, middle: Int) -> Int? {
  if middle == 0 or not range.low <= 0 <= range.high { return none }
  (end, beyond) = if middle > 0 { (range.low, range.low - 1) } else { (range.high, range.high + 1) }
  is_open = forecasts.all(forecast => {
    not passes_with(forecast, end) or outlook_at(forecast, beyond) is :passing | :unmeasured
  })

  if is_open { end } else { none }
}

// How many positions would start to pass at this step, and how many would stop.
fn changes(forecasts: [Forecast?], step: Int) -> (Int, Int) {
  claim result.0 - result.1 == number_passing(forecasts, step) - number_passing(forecasts, 0)

  var gains = 0, losses = 0
  for at, forecast in forecasts {
    invariant gains - losses
      == number_passing(forecasts[..at], step) - number_passing(forecasts[..at], 0)

    (now, next) = (passes_with(forecast, 0), passes_with(forecast, step))
    if next and not now { gains += 1 }
    if now and not next { losses += 1 }
  }

  (gains, losses)
}

fn best_range(counts: [Int], reach: Reach) -> Bounds {
  proved require counts.size == 2 * reach + 1
  claim -reach <= result.low <= result.high <= reach
  claim every step in result.low..result.high + 1 {
    every count in counts { count <= counts[reach + step] }
  }

  most = counts.max() else panic("step 0 is always tried")
  ranges = ranges_where(counts.map(count => count == most), reach)
  ranges.min_by(rank) else panic("some step has the most")
}

// Best is the range that holds 0, then the longest, the one whose middle is nearest to 0, and the
// thinner.
fn rank(range: Bounds) -> (Bool, Int, Int, Int) {
  holds_zero = range.low <= 0 <= range.high
  (not holds_zero, range.low - range.high, (range.low + range.high).abs(), range.low)
}

pub spec fn has_step(ranges: [Bounds], step: Int) -> Bool {
  any range in ranges { range.low <= step <= range.high }
}

pub fn passing_ranges(forecast: Forecast?, reach: Reach) -> List<Bounds> {
  claim every range in result { -reach <= range.low <= range.high <= reach }
  claim every step in -reach..reach + 1 {
    has_step(result, step) == (verdict_at(forecast, step) is :passing)
  }

  ranges_where(List.filled_by(2 * reach + 1, at => passes_with(forecast, at - reach)), reach)
}

// The unbroken ranges of the steps that are marked, in rising order. The first mark is for -reach.
fn ranges_where(marks: [Bool], reach: Reach) -> List<Bounds> {
  claim every range in result { -reach <= range.low <= range.high < marks.size - reach }
  claim every at, is_marked in marks { has_step(result, at - reach) == is_marked }

  var ranges = List<Bounds>()
  for at, is_marked in marks {
    invariant every range in ranges { -reach <= range.low <= range.high < at - reach }
    invariant every i in 0..at { has_step(ranges, i - reach) == marks[i] }

    if not is_marked { continue }
    step = at - reach
    if edit ranges.last() is some(last) and last.high + 1 == step {
      last.high = step
    } else {
      ranges.push(Bounds { low: step, high: step })
    }
  }

  ranges
}
