// The rules of acceptance.
import ./curve
import ./order { Band, Limit, Order, Statistic }
import ./spectrum { Spectrum }
import ./survey { Bounds, Survey, Tolerances, Window }
import ./units { Percentage }

pub type Verdict = passing | remeasure | failing

pub table worse(a: Verdict, b: Verdict) -> Verdict {
  :failing | _        => :failing
  _        | :failing => :failing
  :passing | :passing => :passing
  _        | _        => :remeasure
}

// How far off a figure may be. Errors needn't cancel in an average, since the instrument may be
// biased. A ripple is the difference of two readings, which may be off in opposite directions.
pub fn margin_of(statistic: Statistic, uncertainty: Size) -> Int {
  if statistic is :ripple { 2 * uncertainty } else { uncertainty }
}

// Where the true figure may be.
pub fn true_range(found: Survey, statistic: Statistic, uncertainty: Size) -> Bounds {
  margin = margin_of(statistic, uncertainty)
  bounds = found.bounds(statistic)
  Bounds { low: bounds.low - margin, high: bounds.high + margin }
}

// By how much a limit is met, with the uncertainty against the piece and then in its favor. A
// negative amount is a miss.
spec data Slack { at_worst: Int, at_best: Int }

spec fn slack_of(found: Survey, limit: Limit, uncertainty: Int) -> Slack {
  (bounds, error) = match limit.statistic {
    :average => (found.average, uncertainty)
    :peak => (found.peak, uncertainty)
    :dip => (found.dip, uncertainty)
    :ripple => (found.ripple, uncertainty + uncertainty)
  }

  (low, high) = (bounds.low - error, bounds.high + error)
  match limit.direction {
    :at_most => Slack { at_worst: limit.value - high, at_best: limit.value - low }
    :at_least => Slack { at_worst: low - limit.value, at_best: high - limit.value }
  }
}

pub fn judge_limit(found: Survey, limit: Limit, uncertainty: Size) -> Verdict {
  spec slack = slack_of(found, limit, uncertainty)
  claim (result is :passing) == (found.flaw is none and slack.at_worst >= 0 and slack.at_best >= 0)
  claim (result is :failing) == (slack.at_best < 0)

  range = true_range(found, limit.statistic, uncertainty)
  (is_surely_met, is_surely_missed) = match limit.direction {
    :at_most => (range.high <= limit.value, range.low > limit.value)
    :at_least => (range.low >= limit.value, range.high < limit.value)
  }

  if is_surely_missed { return :failing }
  if is_surely_met and found.flaw is none { :passing } else { :remeasure }
}

// Readings that were rounded as they were read may be off by part of one more unit.
pub fn tolerances_for(spectrum: Spectrum, order: Order, uncertainty: Percentage) -> Tolerances {
  claim result.max_gap == order.max_gap
  claim result.uncertainty == if spectrum.is_rounded { uncertainty + 1 } else { uncertainty }

  Tolerances { max_gap: order.max_gap, uncertainty: Int(uncertainty) + Int(spectrum.is_rounded) }
}

// Moving a spectrum toward longer wavelengths is the same as moving the band toward shorter ones.
pub fn window_of(band: Band, shift: Int = 0) -> Window {
  claim result.from + shift == band.from and result.to + shift == band.to

  Window { from: band.from - shift, to: band.to - shift }
}

// No reading in the window breaks the limit, wherever in its uncertainty the truth is.
spec fn readings_obey(spectrum: Spectrum, window: Window, limit: Limit, uncertainty: Int) -> Bool {
  every i, value in spectrum.values {
    if curve.is_inside(spectrum, window, i) {
      match (limit.statistic, limit.direction) {
        (:peak, :at_most) => value + uncertainty <= limit.value
        (:dip, :at_least) => value - uncertainty >= limit.value
        (:ripple, :at_most) => every j, other in spectrum.values {
          if curve.is_inside(spectrum, window, j) {
            (value + uncertainty) - (other - uncertainty) <= limit.value
          }
        }
        else => true
      }
    }
  }
}

pub fn judge_band(
  spectrum: Spectrum,
  window: Window,
  limits: [Limit],
  tolerances: Tolerances,
) -> Verdict {
  spec figures = survey.measure(spectrum, window, tolerances)
  claim (result is :passing) == every limit in limits {
    judge_limit(figures, limit, tolerances.uncertainty) is :passing
  }

  claim (result is :failing) == any limit in limits {
    judge_limit(figures, limit, tolerances.uncertainty) is :failing
  }

  claim every limit in limits {
    if result is :passing {
      curve.is_fully_measured(spectrum, window, tolerances)
        and readings_obey(spectrum, window, limit, tolerances.uncertainty)
    }
  }

  found = survey.measure(spectrum, window, tolerances)
  var verdict = Verdict.passing
  for limit in limits {
    verdict = worse(verdict, judge_limit(found, limit, tolerances.uncertainty))
  }

  verdict
}

// The verdict on a piece, or with a `shift`, on a piece whose wavelengths are all that much longer.
pub fn judge(spectrum: Spectrum, order: Order, uncertainty: Percentage, shift: Int = 0) -> Verdict {
  spec allowed = tolerances_for(spectrum, order, uncertainty)
  claim (result is :passing) == every band in order.bands {
    judge_band(spectrum, window_of(band, shift), band.limits, allowed) is :passing
  }

  claim (result is :failing) == any band in order.bands {
    judge_band(spectrum, window_of(band, shift), band.limits, allowed) is :failing
  }

  // What the customer relies on, in terms of the readings themselves.
  claim if result is :passing {
    every band in order.bands {
      every limit in band.limits {
        curve.is_fully_measured(spectrum, window_of(band, shift), allowed)
          and readings_obey(spectrum, window_of(band, shift), limit, uncertainty)
      }
    }
  }

  tolerances = tolerances_for(spectrum, order, uncertainty)
  var verdict = Verdict.passing
  for band in order.bands {
    verdict = worse(verdict, judge_band(spectrum, window_of(band, shift), band.limits, tolerances))
    if verdict is :failing { break }
  }

  verdict
}
