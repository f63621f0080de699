// The rules of acceptance.
import ./curve
import ./order { Band, Limit, Order, Statistic }
import ./spectrum { Spectrum }
import ./survey { Bounds, Survey, Tolerances, Window }
import ./units { Percentage, max_units }

pub type Verdict = passing | remeasure | failing

pub table worse(a: Verdict, b: Verdict) -> Verdict {
  :failing | _        => :failing
  _        | :failing => :failing
  :passing | :passing => :passing
  _        | _        => :remeasure
}

// How far off a figure may be. Errors needn't cancel in an average, since the instrument may be
// biased. A ripple is the difference of two readings, which may be off in opposite directions.
pub fn margin_of(statistic: Statistic, uncertainty: Size) -> Int {
  if statistic is :ripple { 2 * uncertainty } else { uncertainty }
}

// Where the true figure may be.
pub fn true_range(found: Survey, statistic: Statistic, uncertainty: Size) -> Bounds {
  margin = margin_of(statistic, uncertainty)
  bounds = found.bounds(statistic)
  Bounds { low: bounds.low - margin, high: bounds.high + margin }
}

// By how much a limit is met, with the uncertainty against the piece and then in its favor. A
// negative amount is a miss.
pub spec data Slack { at_worst: Int, at_best: Int }

pub spec fn slack_of(found: Survey, limit: Limit, uncertainty: Int) -> Slack {
  (bounds, error) = match limit.statistic {
    :average => (found.average, uncertainty)
    :peak => (found.peak, uncertainty)
    :dip => (found.dip, uncertainty)
    :ripple => (found.ripple, uncertainty + uncertainty)
  }

  (low, high) = (bounds.low - error, bounds.high + error)
  match limit.direction {
    :at_most => Slack { at_worst: limit.value - high, at_best: limit.value - low }
    :at_least => Slack { at_worst: low - limit.value, at_best: high - limit.value }
  }
}

pub fn judge_limit(found: Survey, limit: Limit, uncertainty: Size) -> Verdict {
  spec slack = slack_of(found, limit, uncertainty)
  claim (result is :passing) == (found.flaw is none and slack.at_worst >= 0 and slack.at_best >= 0)
  claim (result is :failing) == (slack.at_best < 0)

  range = true_range(found, limit.statistic, uncertainty)
  (is_surely_met, is_surely_missed) = match limit.direction {
    :at_most => (range.high <= limit.value, range.low > limit.value)
    :at_least => (range.low >= limit.value, range.high < limit.value)
  }

  if is_surely_missed { return :failing }
  if is_surely_met and found.flaw is none { :passing } else { :remeasure }
}

// Readings that were rounded as they were read may be off by part of one more unit.
pub fn tolerances_for(spectrum: Spectrum, order: Order, uncertainty: Percentage) -> Tolerances {
  claim result.max_gap == order.max_gap
  claim result.uncertainty == if spectrum.is_rounded { uncertainty + 1 } else { uncertainty }

  Tolerances { max_gap: order.max_gap, uncertainty: Int(uncertainty) + Int(spectrum.is_rounded) }
}

// Moving a spectrum toward longer wavelengths is the same as moving the band toward shorter ones.
pub fn window_of(band: Band, shift: Int = 0) -> Window {
  claim result.from + shift == band.from and result.to + shift == band.to

  Window { from: band.from - shift, to: band.to - shift }
}

// No reading in the window breaks the limit, wherever in its uncertainty the truth is.
spec fn readings_obey(spectrum: Spectrum, window: Window, limit: Limit, uncertainty: Int) -> Bool {
  every i, value in spectrum.values {
    if curve.is_inside(spectrum, window, i) {
      match (limit.statistic, limit.direction) {
        (:peak, :at_most) => value + uncertainty <= limit.value
        (:dip, :at_least) => value - uncertainty >= limit.value
        (:ripple, :at_most) => every j, other in spectrum.values {
          if curve.is_inside(spectrum, window, j) {
            (value + uncertainty) - (other - uncertainty) <= limit.value
          }
        }
        else => true
      }
    }
  }
}

pub spec fn error_of(limit: Limit, allowed: Tolerances) -> Int {
  if limit.statistic is :ripple {
    allowed.uncertainty + allowed.uncertainty
  } else {
    allowed.uncertainty
  }
}

// The window was fully measured, and its readings meet the limit with the uncertainty against them.
pub spec fn meets(spectrum: Spectrum, window: Window, limit: Limit, allowed: Tolerances) -> Bool {
  opaque

  (statistic, error) = (limit.statistic, error_of(limit, allowed))
  curve.is_fully_measured(spectrum, window, allowed) and match limit.direction {
    :at_most => curve.is_at_most(spectrum, window, allowed, statistic, limit.value - error)
    :at_least => curve.is_at_least(spectrum, window, allowed, statistic, limit.value + error)
  }
}

// The readings are beyond the limit by more than the uncertainty.
pub spec fn misses(spectrum: Spectrum, window: Window, limit: Limit, allowed: Tolerances) -> Bool {
  opaque

  (statistic, error) = (limit.statistic, error_of(limit, allowed))
  match limit.direction {
    :at_most => curve.is_at_least(spectrum, window, allowed, statistic, limit.value + error + 1)
    :at_least => curve.is_at_most(spectrum, window, allowed, statistic, limit.value - error - 1)
  }
}

// The band's window, for any shift that can be asked for.
pub spec fn moved(band: Band, shift: Int) -> Window {
  distance = max(-max_units, min(shift, max_units))
  Window { from: band.from - distance, to: band.to - distance }
}

pub spec fn passes_at(spectrum: Spectrum, band: Band, shift: Int, allowed: Tolerances) -> Bool {
  opaque

  every limit in band.limits { meets(spectrum, moved(band, shift), limit, allowed) }
}

pub spec fn fails_at(spectrum: Spectrum, band: Band, shift: Int, allowed: Tolerances) -> Bool {
  opaque

  any limit in band.limits { misses(spectrum, moved(band, shift), limit, allowed) }
}

// The verdict that a piece's own readings call for, with no shift.
pub spec fn deserved(spectrum: Spectrum, order: Order, uncertainty: Percentage) -> Verdict {
  allowed = tolerances_for(spectrum, order, uncertainty)
  if any band in order.bands { fails_at(spectrum, band, 0, allowed) } { return :failing }
  if every band in order.bands { passes_at(spectrum, band, 0, allowed) } { return :passing }
  :remeasure
}

// Judging a limit on a survey's figures is judging it on the readings.
pub proof fn figures_decide(
  found: Survey,
  spectrum: Spectrum,
  window: Window,
  limit: Limit,
  allowed: Tolerances,
) {
  require survey.is_survey_of(found, spectrum, window, allowed)

  spec slack = slack_of(found, limit, allowed.uncertainty)
  claim meets(spectrum, window, limit, allowed) == (found.flaw is none and slack.at_worst >= 0)
  claim misses(spectrum, window, limit, allowed) == (slack.at_best < 0)
  claim if found.flaw is none { slack.at_worst <= slack.at_best }

  (statistic, error) = (limit.statistic, error_of(limit, allowed))
  survey.average_is_between(found, spectrum, window, allowed)
  if limit.direction is :at_most {
    survey.figures_are_tight(found, spectrum, window, allowed, statistic, limit.value - error)
    survey.figures_are_tight(found, spectrum, window, allowed, statistic, limit.value + error + 1)
  } else {
    survey.figures_are_tight(found, spectrum, window, allowed, statistic, limit.value + error)
    survey.figures_are_tight(found, spectrum, window, allowed, statistic, limit.value - error - 1)
  }
}

// The proofs on whole pieces, shifts and corrections all build on these two claims.
pub fn judge_band(
  spectrum: Spectrum,
  window: Window,
  limits: [Limit],
  tolerances: Tolerances,
) -> Verdict {
  claim (result is :passing) == every limit in limits { meets(spectrum, window, limit, tolerances) }
  claim (result is :failing) == any limit in limits { misses(spectrum, window, limit, tolerances) }

  found = survey.measure(spectrum, window, tolerances)
  prove every limit in limits {
    slack = slack_of(found, limit, tolerances.uncertainty)
    meets(spectrum, window, limit, tolerances)
        == (found.flaw is none and slack.at_worst >= 0 and slack.at_best >= 0)
      and misses(spectrum, window, limit, tolerances) == (slack.at_best < 0)
  } by {
    figures_decide(found, spectrum, window, limit, tolerances)
  }

  judge_limits(found, limits, tolerances.uncertainty)
}

pub fn judge_limits(found: Survey, limits: [Limit], uncertainty: Size) -> Verdict {
  claim (result is :passing)
    == every limit in limits { judge_limit(found, limit, uncertainty) is :passing }

  claim (result is :failing)
    == any limit in limits { judge_limit(found, limit, uncertainty) is :failing }

  var verdict = Verdict.passing
  for limit in limits {
    verdict = worse(verdict, judge_limit(found, limit, uncertainty))
  }

  verdict
}

// The verdict on a piece, or with a `shift`, on a piece whose wavelengths are all that much longer.
pub fn judge(spectrum: Spectrum, order: Order, uncertainty: Percentage, shift: Int = 0) -> Verdict {
  spec allowed = tolerances_for(spectrum, order, uncertainty)

  // A piece passes exactly when its readings meet every limit with the uncertainty against them.
  claim (result is :passing) == every band in order.bands {
    every limit in band.limits { meets(spectrum, window_of(band, shift), limit, allowed) }
  }

  // It fails exactly when they miss one even with the uncertainty in their favor.
  claim (result is :failing) == any band in order.bands {
    any limit in band.limits { misses(spectrum, window_of(band, shift), limit, allowed) }
  }

  // The customer never gets a piece that was partly measured, or had a reading out of bounds.
  claim if result is :passing {
    every band in order.bands {
      every limit in band.limits {
        curve.is_fully_measured(spectrum, window_of(band, shift), allowed)
          and readings_obey(spectrum, window_of(band, shift), limit, uncertainty)
      }
    }
  }

  tolerances = tolerances_for(spectrum, order, uncertainty)
  var verdict = Verdict.passing
  for band in order.bands {
    verdict = worse(verdict, judge_band(spectrum, window_of(band, shift), band.limits, tolerances))
    if verdict is :failing { break }
  }

  verdict
}
