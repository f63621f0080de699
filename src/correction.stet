// How one piece would have been judged if every layer had been a little thicker or thinner.
import ./order { Band, Order }
import ./spectrum { Spectrum }
import ./survey { Window }
import ./units { Percentage }
import ./verdict { Verdict }

// A correction counts steps of 0.1%. A positive one makes the layers thicker.
pub type Correction = Int where -500 <= it <= 500

// The largest correction that's tried, in either direction.
pub type Reach = Int where 1 <= it <= 500

const full_thickness = 1000  // 100%, in steps

// Stretching a curve toward longer wavelengths is the same as dividing the band's edges. They're
// rounded outward, and may end up beyond the longest wavelength that a Band can have.
fn window_of(band: Band, step: Correction) -> Window {
  thickness = full_thickness + step
  Window {
    from: (Int(band.from) * full_thickness).floor_div(thickness),
    to: (Int(band.to) * full_thickness).ceil_div(thickness),
  }
}

fn judge(spectrum: Spectrum, order: Order, uncertainty: Percentage, step: Correction) -> Verdict {
  tolerances = verdict.tolerances_for(spectrum, order, uncertainty)
  var overall = Verdict.passing
  for band in order.bands {
    found = verdict.judge_band(spectrum, window_of(band, step), band.limits, tolerances)
    overall = verdict.worse(overall, found)
    if overall is :failing { break }
  }

  overall
}

// From the lowest band edge that's tried to the highest.
pub fn searched_window(order: Order, reach: Reach) -> Window {
  lowest = order.bands.map(band => window_of(band, reach).from).min()
  highest = order.bands.map(band => window_of(band, -reach).to).max()
  (some(from), some(to)) = (lowest, highest) else panic("an order has a band")
  Window { from, to }
}

fn covers(spectrum: Spectrum, window: Window) -> Bool {
  wavelengths = spectrum.wavelengths
  not wavelengths.is_empty()
    and wavelengths[0] <= window.from
    and wavelengths[wavelengths.size - 1] >= window.to
}

// All that the advice needs to know of a spectrum, so that its readings needn't be kept.
pub type Forecast {
  verdicts: List<Verdict>,      // at each step, from the thinnest
  pub readonly is_short: Bool,  // whether the scan doesn't cover the search
}

pub fn forecast(
  spectrum: Spectrum,
  order: Order,
  uncertainty: Percentage,
  reach: Reach,
) -> Forecast {
  Forecast {
    verdicts: List.filled_by(2 * reach + 1, at => judge(spectrum, order, uncertainty, at - reach)),
    is_short: not covers(spectrum, searched_window(order, reach)),
  }
}

// The step has to be one that was tried. A missing or damaged spectrum has no forecast.
pub fn verdict_at(forecast: Forecast?, step: Int) -> Verdict {
  known = forecast else return :remeasure
  known.verdicts[known.verdicts.size / 2 + step]
}
