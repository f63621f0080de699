// Which correction of the thickness would suit the most positions in the next run.
import ./correction { Forecast, Reach, outlook_at, verdict_at }
import ./steps { ByStep, Range, has_step }

pub data Advice {
  step: Int,
  range: Range,  // the unbroken steps around it, which all pass as many positions
  passes: Int,
  gains: Int,      // positions that would start to pass
  losses: Int,     // positions that would stop passing
  open_end: Int?,  // The thickness is kept because the scans can't show what's beyond this end.
}

fn passes_with(forecast: Forecast?, step: Int) -> Bool { verdict_at(forecast, step) is :passing }

spec fn number_passing(forecasts: [Forecast?], step: Int) -> Int {
  forecasts.count(forecast => verdict_at(forecast, step) is :passing)
}

fn count_passes(forecasts: [Forecast?], reach: Reach) -> ByStep<Int> {
  claim result.reach == reach
  claim every step in -reach..reach + 1 { result.at(step) == number_passing(forecasts, step) }

  ByStep(reach, step => forecasts.count(forecast => passes_with(forecast, step)))
}

// There's one of `forecasts` for each position. Returns none if none of them passes at any step.
pub fn advise(forecasts: [Forecast?], reach: Reach) -> Advice? {
  claim (result is none) == every step in -reach..reach + 1 { number_passing(forecasts, step) == 0 }

  // No correction that's tried passes more positions than the advised one.
  claim if result is some(best) {
    every step in -reach..reach + 1 { number_passing(forecasts, step) <= best.passes }
  }

  claim if result is some(best) {
    -reach <= best.range.low <= best.step <= best.range.high <= reach
      and every step in best.range.low..best.range.high + 1 {
        number_passing(forecasts, step) == best.passes
      }
  }

  // Following the advice never loses more positions than it gains.
  claim if result is some(best) {
    best.gains - best.losses == best.passes - number_passing(forecasts, 0)
      and best.losses <= best.gains
  }

  // It only moves away from a thickness that's as good if some piece was seen to stop passing on
  // the near side, and not just to go unmeasured.
  claim if result is some(best) and best.step != 0 and best.range.low <= 0 <= best.range.high {
    (end, beyond) = if best.step > 0 {
      (best.range.low, best.range.low - 1)
    } else {
      (best.range.high, best.range.high + 1)
    }

    any forecast in forecasts {
      passes_with(forecast, end) and outlook_at(forecast, beyond) is :marginal | :failing
    }
  }

  counts = count_passes(forecasts, reach)
  range = best_range(counts)
  middle = (range.low + range.high) / 2  // This rounds toward 0.
  open_end = find_open_end(forecasts, range, middle)
  step = if open_end is none { middle } else { 0 }
  passes = counts.at(step)
  if passes == 0 { return none }

  (gains, losses) = changes(forecasts, step)
  Advice { step, range, passes, gains, losses, open_end }
}

// The end nearer to 0 of a range that holds 0, if it's only an end for want of readings. The other
// end is further out, so the step beyond this one was tried.
fn find_open_end(forecasts: [Forecast?], range: Range, middle: Int) -> Int? {
  if middle == 0 or not range.has(0) { return none }
  (end, beyond) = if middle > 0 { (range.low, range.low - 1) } else { (range.high, range.high + 1) }
  is_open = forecasts.all(forecast => {
    not passes_with(forecast, end) or outlook_at(forecast, beyond) is :passing | :unmeasured
  })

  if is_open { end } else { none }
}

// How many positions would start to pass at this step, and how many would stop.
fn changes(forecasts: [Forecast?], step: Int) -> (Int, Int) {
  claim result.0 - result.1 == number_passing(forecasts, step) - number_passing(forecasts, 0)

  var gains = 0, losses = 0
  for at, forecast in forecasts {
    invariant gains - losses
      == number_passing(forecasts[..at], step) - number_passing(forecasts[..at], 0)

    (now, next) = (passes_with(forecast, 0), passes_with(forecast, step))
    if next and not now { gains += 1 }
    if now and not next { losses += 1 }
  }

  (gains, losses)
}

fn best_range(counts: ByStep<Int>) -> Range {
  claim -counts.reach <= result.low <= result.high <= counts.reach
  claim every step in result.low..result.high + 1 {
    every other in -counts.reach..counts.reach + 1 { counts.at(other) <= counts.at(step) }
  }

  most = counts.max()
  ranges = steps.ranges_where(counts.reach, step => counts.at(step) == most)
  ranges.min_by(rank) else panic("some step has the most")
}

// Best is the range that holds 0, then the longest, the one whose middle is nearest to 0, and the
// thinner.
fn rank(range: Range) -> (Bool, Int, Int, Int) {
  (not range.has(0), range.low - range.high, (range.low + range.high).abs(), range.low)
}

pub fn passing_ranges(forecast: Forecast?, reach: Reach) -> List<Range> {
  claim every range in result { -reach <= range.low <= range.high <= reach }
  claim every step in -reach..reach + 1 {
    has_step(result, step) == (verdict_at(forecast, step) is :passing)
  }

  steps.ranges_where(reach, step => passes_with(forecast, step))
}
