// The rules of acceptance.
import ./order { Band, Limit, Order, Statistic }
import ./spectrum { Spectrum }
import ./survey { Bounds, Survey, Tolerances, Window }
import ./units { Percentage }

pub type Verdict = passing | remeasure | failing

pub table worse(a: Verdict, b: Verdict) -> Verdict {
  :failing | _        => :failing
  _        | :failing => :failing
  :passing | :passing => :passing
  _        | _        => :remeasure
}

// Where the true figure may be. Errors needn't cancel in an average, since the instrument may be
// biased. A ripple is the difference of two readings, which may be off in opposite directions.
pub fn true_range(found: Survey, statistic: Statistic, uncertainty: Size) -> Bounds {
  margin = if statistic is :ripple { 2 * uncertainty } else { uncertainty }
  bounds = found.bounds(statistic)
  Bounds { low: bounds.low - margin, high: bounds.high + margin }
}

pub fn judge_limit(found: Survey, limit: Limit, uncertainty: Size) -> Verdict {
  claim if found.flaw is not none { result is not :passing }

  range = true_range(found, limit.statistic, uncertainty)
  (is_surely_met, is_surely_missed) = match limit.direction {
    :at_most => (range.high <= limit.value, range.low > limit.value)
    :at_least => (range.low >= limit.value, range.high < limit.value)
  }

  if is_surely_missed { return :failing }
  if is_surely_met and found.flaw is none { :passing } else { :remeasure }
}

// Readings that were rounded as they were read may be off by part of one more unit.
pub fn tolerances_for(spectrum: Spectrum, order: Order, uncertainty: Percentage) -> Tolerances {
  Tolerances { max_gap: order.max_gap, uncertainty: Int(uncertainty) + Int(spectrum.is_rounded) }
}

// Moving a spectrum toward longer wavelengths is the same as moving the band toward shorter ones.
pub fn window_of(band: Band, shift: Int = 0) -> Window {
  Window { from: band.from - shift, to: band.to - shift }
}

// The verdict on a piece, or with a `shift`, on a piece whose wavelengths are all that much longer.
pub fn judge(spectrum: Spectrum, order: Order, uncertainty: Percentage, shift: Int = 0) -> Verdict {
  tolerances = tolerances_for(spectrum, order, uncertainty)
  var verdict = Verdict.passing
  for band in order.bands {
    found = survey.measure(spectrum, window_of(band, shift), tolerances)
    for limit in band.limits {
      verdict = worse(verdict, judge_limit(found, limit, tolerances.uncertainty))
    }

    if verdict is :failing { break }
  }

  verdict
}
