// Everything that the report says about one position. The readings themselves aren't kept.
import ./order { Band, Order }
import ./shift { Search }
import ./reader { Damage }
import ./spectrum { Spectrum }
import ./survey { Extremes, Survey, Tolerances }
import ./units { Percentage, Wavelength }
import ./verdict { Verdict }

pub data BandResult { band: Band, survey: Survey, extremes: Extremes? }

pub data Findings {
  verdict: Verdict,
  uncertainty: Size,
  bands: List<BandResult>,
  omits_last: Bool,  // whether the file's last reading was left out
  shifts: Search?,   // only for a piece that fails
}

pub type Assessment = missing | damaged(Damage) | measured(Findings)

pub fn Assessment.verdict(self) -> Verdict {
  claim result == if self is :measured(findings) { findings.verdict } else { :remeasure }

  match self {
    :missing | :damaged(_) => :remeasure
    :measured(findings) => findings.verdict
  }
}

pub fn Assessment.shifts(self) -> Search? {
  if self is :measured(findings) { findings.shifts } else { none }
}

spec fn BandResult.is_for(self, piece: Spectrum, band: Band, allowed: Tolerances) -> Bool {
  opaque

  @band == band
    and survey.is_survey_of(@survey, piece, verdict.moved(band, 0), allowed)
    and survey.matches_scan(@extremes, piece, verdict.moved(band, 0))
}

fn assess_band(piece: Spectrum, band: Band, tolerances: Tolerances) -> BandResult {
  claim result.is_for(piece, band, tolerances)

  BandResult {
    band,
    survey: survey.measure(piece, verdict.window_of(band), tolerances),
    extremes: survey.extremes(piece, verdict.window_of(band)),
  }
}

// Works out the figures behind `outcome`, which is what `verdict.judge` said of the piece.
pub fn assess(
  piece: Spectrum,
  outcome: Verdict,
  order: Order,
  uncertainty: Percentage,
  max_shift: Wavelength,
) -> Assessment {
  spec allowed = verdict.tolerances_for(piece, order, uncertainty)
  proved require outcome == verdict.deserved(piece, order, uncertainty)

  // No shift changes the verdict.
  claim result is :measured(found) and found.verdict == verdict.deserved(piece, order, uncertainty)

  // Each band has this piece's own figures and worst readings.
  claim result is :measured(found)
    and found.uncertainty == allowed.uncertainty
    and found.omits_last == piece.omits_last
    and found.bands.size == order.bands.size
    and every i, band in order.bands { found.bands[i].is_for(piece, band, allowed) }

  // Every failure gets a search, and the piece would pass with each shift that it offers.
  claim (result.shifts() is not none) == (outcome is :failing)
  claim if result.shifts() is some(search) {
    every distance: Int {
      if shift.is_step(distance) and shift.has_shift(search.passing, distance) {
        every band in order.bands { verdict.passes_at(piece, band, distance, allowed) }
      }
    }
  }

  tolerances = verdict.tolerances_for(piece, order, uncertainty)
  bands = order.bands.map(band => assess_band(piece, band, tolerances))
  shifts = if outcome is :failing {
    shift.search(piece, order, uncertainty, max_shift)
  } else {
    none
  }

  :measured(Findings {
    verdict: outcome,
    uncertainty: tolerances.uncertainty,
    bands,
    omits_last: piece.omits_last,
    shifts,
  })
}
