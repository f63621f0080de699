// What can be said of a band over a whole range of shifts, from just two measurements: of the outer
// window, which holds all of the shifted ones, and of the inner window, which all of them hold.
part proofs/sweep

import ./curve { crosses, is_at_least, is_at_most, is_fully_measured, is_inside }
import ./order { Band, Limit, Statistic }
import ./proofs/lines
import ./spectrum { Spectrum }
import ./survey { Bounds, Survey, Tolerances, Window }
import ./units { Wavelength, full_reflection, max_units }
import ./verdict

pub type Sweep {
  // These bounds hold those of each shifted window that's fully measured, and a limit that fails on
  // them fails at every shift. There's no flaw only if no shifted window has one.
  figures: Survey,
  is_always_flawed: Bool,
  uncertainty: Size,
}

pub fn measure(spectrum: Spectrum, band: Band, shifts: Bounds, tolerances: Tolerances) -> Sweep {
  require -max_units <= shifts.low <= shifts.high <= max_units
  claim if result.always_passes(band.limits) {
    every shift in shifts.low..shifts.high + 1 {
      verdict.passes_at(spectrum, band, shift, tolerances)
    }
  }

  claim if result.never_passes(band.limits) {
    every shift in shifts.low..shifts.high + 1 {
      not verdict.passes_at(spectrum, band, shift, tolerances)
    }
  }

  claim if result.always_fails(band.limits) {
    every shift in shifts.low..shifts.high + 1 {
      verdict.fails_at(spectrum, band, shift, tolerances)
    }
  }

  leftmost = verdict.window_of(band, shifts.high)
  rightmost = verdict.window_of(band, shifts.low)
  inner = if rightmost.from < leftmost.to {
    survey.measure(spectrum, Window { from: rightmost.from, to: leftmost.to }, tolerances)
  } else {
    survey.unknown(:no_readings)
  }

  // With no reading in common, the windows each have one as long as no gap is wider than they are.
  width = Wavelength(band.to - band.from)
  has_shared_reading = inner.flaw != :no_readings
  max_gap = if has_shared_reading { tolerances.max_gap } else { min(tolerances.max_gap, width) }
  outer_window = Window { from: leftmost.from, to: rightmost.to }
  outer = survey.measure(spectrum, outer_window, Tolerances { ..tolerances, max_gap })

  values = if outer.flaw is none {
    Bounds { low: outer.dip.low, high: outer.peak.high }
  } else {
    Bounds { low: -tolerances.uncertainty, high: full_reflection + tolerances.uncertainty }
  }

  ripple = Bounds { low: 0, high: values.high - values.low }
  var figures = Survey { flaw: outer.flaw, average: values, peak: values, dip: values, ripple }
  if has_shared_reading and not is_spoiled(inner) and not is_spoiled(outer) {
    figures.peak.low = inner.peak.low
    figures.dip.high = inner.dip.high
    figures.ripple.low = inner.ripple.low
    if outer.flaw is none {
      figures.average = widened_average(inner.average, values, shifts.high - shifts.low, width)
    }
  }

  // Widening a window can give it a reading, but mends no other flaw.
  is_always_flawed = outer.flaw == :no_readings or (has_shared_reading and inner.flaw is not none)
  swept = Sweep { figures, is_always_flawed, uncertainty: tolerances.uncertainty }
  proof {
    inner_window = if has_shared_reading {
      Window { from: rightmost.from, to: leftmost.to }
    } else {
      outer_window
    }

    outer_tolerances = Tolerances { ..tolerances, max_gap }
    work = Workings { inner_window, inner, outer_window, outer_tolerances, outer, values }
    prove work.give(swept, width)
    prove every shift in shifts.low..shifts.high + 1 {
      every limit in band.limits {
        swept.is_right_about(spectrum, verdict.moved(band, shift), limit, tolerances)
      }
    } by {
      sweep_is_right(work, swept, spectrum, verdict.moved(band, shift), limit, tolerances)
    }
  }

  swept
}

// A window with an impossible reading says nothing, and can't fail.
fn is_spoiled(found: Survey) -> Bool { found.flaw is some(:impossible(_)) }

// Of a window's `width`, `extra` lies outside the inner window, and has only `values`. The window's
// own average is also off by less than a unit, since the values at its edges are rounded outward.
fn widened_average(inner: Bounds, values: Bounds, extra: Int, width: Int) -> Bounds {
  Bounds {
    low: (inner.low * (width - extra) + values.low * extra).floor_div(width) - 1,
    high: (inner.high * (width - extra) + values.high * extra).ceil_div(width) + 1,
  }
}

// Each of these three is only true if it's certain. False may just mean that the range is too wide
// to tell.

pub fn Sweep.always_passes(self, limits: [Limit]) -> Bool {
  claim if result {
    every limit in limits {
      @figures.flaw is none and verdict.slack_of(@figures, limit, @uncertainty).at_worst >= 0
    }
  }

  limits.all(limit => verdict.judge_limit(@figures, limit, @uncertainty) is :passing)
}

pub fn Sweep.always_fails(self, limits: [Limit]) -> Bool {
  claim result
    == any limit in limits { verdict.slack_of(@figures, limit, @uncertainty).at_best < 0 }

  limits.any(limit => verdict.judge_limit(@figures, limit, @uncertainty) is :failing)
}

pub fn Sweep.never_passes(self, limits: [Limit]) -> Bool {
  limits.any(limit => {
    bounds = @figures.bounds(limit.statistic)
    margin = verdict.margin_of(limit.statistic, @uncertainty)
    @is_always_flawed or match limit.direction {
      :at_most => bounds.low + margin > limit.value
      :at_least => bounds.high - margin < limit.value
    }
  })
}
