// Everything that the report says about one position. The readings themselves aren't kept.
import ./order { Band, Order }
import ./shift { Search }
import ./reader { Damage }
import ./spectrum { Spectrum }
import ./survey { Extremes, Survey }
import ./units { Percentage, Wavelength }
import ./verdict { Verdict }

pub data BandResult { band: Band, survey: Survey, extremes: Extremes? }

pub data Findings {
  verdict: Verdict,
  uncertainty: Size,
  bands: List<BandResult>,
  shifts: Search?,  // only for a piece that fails
}

pub type Assessment = missing | damaged(Damage) | measured(Findings)

pub fn Assessment.verdict(self) -> Verdict {
  match self {
    :missing | :damaged(_) => :remeasure
    :measured(findings) => findings.verdict
  }
}

pub fn Assessment.shifts(self) -> Search? {
  if self is :measured(findings) { findings.shifts } else { none }
}

// Works out the figures behind `outcome`, which is what `verdict.judge` said of the piece.
pub fn assess(
  piece: Spectrum,
  outcome: Verdict,
  order: Order,
  uncertainty: Percentage,
  max_shift: Wavelength,
) -> Assessment {
  tolerances = verdict.tolerances_for(piece, order, uncertainty)
  bands = order.bands.map(band => BandResult {
    band,
    survey: survey.measure(piece, verdict.window_of(band), tolerances),
    extremes: survey.extremes(piece, verdict.window_of(band)),
  })

  shifts = if outcome is :failing {
    shift.search(piece, order, uncertainty, max_shift)
  } else {
    none
  }

  :measured(Findings { verdict: outcome, uncertainty: tolerances.uncertainty, bands, shifts })
}
