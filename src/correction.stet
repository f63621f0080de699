// How one piece would have been judged if every layer had been a little thicker or thinner.
import ./curve
import ./order { Band, Order }
import ./spectrum { Spectrum }
import ./steps { ByStep }
import ./survey { Tolerances, Window }
import ./units { Percentage }
import ./verdict { Verdict }

// A correction counts steps of 0.1%. A positive one makes the layers thicker.
pub type Correction = Int where -500 <= it <= 500

// The largest correction that's tried, in either direction.
pub type Reach = Int where 1 <= it <= 500

const full_thickness = 1000  // 100%, in steps

// A verdict that tells the two kinds of RETEST apart.
pub table Outlook | verdict: Verdict {
  passing         | :passing
  marginal        | :remeasure  // Every band is fully measured.
  unmeasured      | :remeasure
  failing         | :failing
}

table worse(a: Outlook, b: Outlook) -> Outlook {
  :failing    | _           => :failing
  _           | :failing    => :failing
  :unmeasured | _           => :unmeasured
  _           | :unmeasured => :unmeasured
  :passing    | :passing    => :passing
  _           | _           => :marginal
}

// These are the band's edges divided by 1 + step / 1000, and rounded outward.
spec fn are_divided_edges(from: Int, to: Int, band: Band, step: Int) -> Bool {
  opaque

  from * (1000 + step) <= 1000 * band.from < (from + 1) * (1000 + step)
    and (to - 1) * (1000 + step) < 1000 * band.to <= to * (1000 + step)
}

// `divided` is `order` with each band's edges divided.
pub spec fn is_divided(divided: Order, order: Order, step: Int) -> Bool {
  divided.max_gap == order.max_gap
    and divided.bands.size == order.bands.size
    and every i, band in divided.bands {
      band.limits == order.bands[i].limits
        and are_divided_edges(band.from, band.to, order.bands[i], step)
    }
}

// Stretching a curve toward longer wavelengths is the same as dividing the band's edges. They're
// rounded outward, and may end up beyond the longest wavelength that a Band can have.
fn divided_window(band: Band, step: Correction) -> Window {
  claim are_divided_edges(result.from, result.to, band, step)
  claim every from: Int {
    every to: Int {
      if are_divided_edges(from, to, band, step) { from == result.from and to == result.to }
    }
  }

  thickness = full_thickness + step
  Window {
    from: (Int(band.from) * full_thickness).floor_div(thickness),
    to: (Int(band.to) * full_thickness).ceil_div(thickness),
  }
}

// The band asks for something, and isn't fully measured once it's divided.
spec fn is_unmeasured(
  spectrum: Spectrum,
  band: Band,
  step: Correction,
  allowed: Tolerances,
) -> Bool {
  opaque

  band.limits.size > 0
    and not curve.is_fully_measured(spectrum, divided_window(band, step), allowed)
}

fn band_outlook(
  spectrum: Spectrum,
  band: Band,
  step: Correction,
  tolerances: Tolerances,
) -> Outlook {
  claim every divided: Band {
    if divided.limits == band.limits and are_divided_edges(divided.from, divided.to, band, step) {
      (result is :passing) == verdict.passes_at(spectrum, divided, 0, tolerances)
        and (result is :failing) == verdict.fails_at(spectrum, divided, 0, tolerances)
    }
  }

  claim result is :failing
    or (result is :unmeasured) == is_unmeasured(spectrum, band, step, tolerances)

  found = survey.measure(spectrum, divided_window(band, step), tolerances)
  outcome = verdict.judge_limits(found, band.limits, tolerances.uncertainty)

  // This needs the survey's flaw, so it can't just call `verdict.judge_band`. Its verdict is the
  // same, and saying so lets the proof use that function's claims.
  prove outcome == verdict.judge_band(spectrum, divided_window(band, step), band.limits, tolerances)
  match outcome {
    :passing => :passing
    :remeasure => if found.flaw is none { :marginal } else { :unmeasured }
    :failing => :failing
  }
}

fn piece_outlook(
  spectrum: Spectrum,
  order: Order,
  uncertainty: Percentage,
  step: Correction,
) -> Outlook {
  spec allowed = verdict.tolerances_for(spectrum, order, uncertainty)
  claim every divided: Order {
    if is_divided(divided, order, step) {
      result.verdict == verdict.deserved(spectrum, divided, uncertainty)
    }
  }

  claim if step == 0 {
    result.verdict == verdict.deserved(spectrum, order, uncertainty)
  }

  claim result is :failing
    or (result is :unmeasured)
      == any band in order.bands { is_unmeasured(spectrum, band, step, allowed) }

  // No pass rests on wavelengths that weren't measured, or that an order couldn't ask for.
  claim if result is :passing {
    every band in order.bands {
      every _ in band.limits {
        curve.is_fully_measured(spectrum, divided_window(band, step), allowed)
          and divided_window(band, step).to <= units.max_units
      }
    }
  }

  tolerances = verdict.tolerances_for(spectrum, order, uncertainty)
  var overall = Outlook.passing
  for at, band in order.bands {
    invariant every divided: Order {
      if is_divided(divided, order, step) {
        (every i in 0..at { not verdict.fails_at(spectrum, divided.bands[i], 0, allowed) })
          and (overall is :passing)
            == every i in 0..at { verdict.passes_at(spectrum, divided.bands[i], 0, allowed) }
      }
    }

    invariant overall is not :failing
      and (overall is :unmeasured)
        == any i in 0..at { is_unmeasured(spectrum, order.bands[i], step, allowed) }

    overall = worse(overall, band_outlook(spectrum, band, step, tolerances))
    if overall is :failing { break }
  }

  overall
}

// From the lowest band edge that's tried to the highest.
pub fn searched_window(order: Order, reach: Reach) -> Window {
  lowest = order.bands.map(band => divided_window(band, reach).from).min()
  highest = order.bands.map(band => divided_window(band, -reach).to).max()
  (some(from), some(to)) = (lowest, highest) else panic("an order has a band")
  Window { from, to }
}

fn covers(spectrum: Spectrum, window: Window) -> Bool {
  wavelengths = spectrum.wavelengths
  not wavelengths.is_empty()
    and wavelengths[0] <= window.from
    and wavelengths[wavelengths.size - 1] >= window.to
}

// All that the advice needs to know of a spectrum, so that its readings needn't be kept.
pub type Forecast {
  outlooks: ByStep<Outlook>,
  pub readonly is_short: Bool,  // whether the scan doesn't cover the search
}

// At each step, it has the verdict that the piece would get from an order with the divided bands,
// and knows whether a RETEST has a band that isn't fully measured.
pub spec fn Forecast.is_for(
  self,
  spectrum: Spectrum,
  order: Order,
  uncertainty: Percentage,
  reach: Reach,
) -> Bool {
  allowed = verdict.tolerances_for(spectrum, order, uncertainty)
  @outlooks.reach == reach
    and verdict_at(self, 0) == verdict.deserved(spectrum, order, uncertainty)
    and (every step in -reach..reach + 1 {
      (outlook_at(self, step) is :unmeasured)
        == (verdict_at(self, step) is :remeasure
          and any band in order.bands { is_unmeasured(spectrum, band, step, allowed) })
    })
    and every step in -reach..reach + 1 {
      every divided: Order {
        if is_divided(divided, order, step) {
          verdict_at(self, step) == verdict.deserved(spectrum, divided, uncertainty)
        }
      }
    }
}

pub fn forecast(
  spectrum: Spectrum,
  order: Order,
  uncertainty: Percentage,
  reach: Reach,
) -> Forecast {
  claim result.is_for(spectrum, order, uncertainty, reach)

  Forecast {
    outlooks: ByStep(reach, step => piece_outlook(spectrum, order, uncertainty, step)),
    is_short: not covers(spectrum, searched_window(order, reach)),
  }
}

// The step has to be one that was tried. A missing or damaged spectrum has no forecast.
pub fn outlook_at(forecast: Forecast?, step: Int) -> Outlook {
  known = forecast else return :unmeasured
  known.outlooks.at(step)
}

pub fn verdict_at(forecast: Forecast?, step: Int) -> Verdict {
  claim if forecast is none { result is :remeasure }

  outlook_at(forecast, step).verdict
}
