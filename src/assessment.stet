// Everything that the report says about one position. The readings themselves aren't kept.
import ./curve
import ./order { Band, Order }
import ./shift { Search }
import ./reader { Damage }
import ./skip { Trimmed }
import ./survey { Extremes, Survey, Tolerances }
import ./units { Percentage, Wavelength }
import ./verdict { Verdict }

pub data BandResult {
  band: Band,
  survey: Survey,
  extremes: Extremes?,
  blames_skip: Bool,  // whether the band only lacks readings because some were skipped
}

pub data Findings {
  verdict: Verdict,
  uncertainty: Size,
  bands: List<BandResult>,
  omits_last: Bool,  // whether the file's last reading was left out
  shifts: Search?,   // only for a piece that fails
}

pub type Assessment = missing | damaged(Damage) | measured(Findings)

pub fn Assessment.verdict(self) -> Verdict {
  claim result == if self is :measured(findings) { findings.verdict } else { :remeasure }

  match self {
    :missing | :damaged(_) => :remeasure
    :measured(findings) => findings.verdict
  }
}

pub fn Assessment.shifts(self) -> Search? {
  if self is :measured(findings) { findings.shifts } else { none }
}

spec fn BandResult.is_for(self, piece: Trimmed, band: Band, allowed: Tolerances) -> Bool {
  opaque

  @band == band
    and survey.is_survey_of(@survey, piece.kept, verdict.moved(band, 0), allowed)
    and survey.matches_scan(@extremes, piece.kept, verdict.moved(band, 0))
    and @blames_skip
      == (survey.lacks_readings(@survey.flaw)
        and curve.is_spanned(piece.whole(), verdict.moved(band, 0), allowed.max_gap))
}

fn assess_band(piece: Trimmed, band: Band, tolerances: Tolerances) -> BandResult {
  claim result.is_for(piece, band, tolerances)

  // A skip that left out nothing is never blamed, or a scan that's really short wouldn't be redone.
  claim if piece.whole().wavelengths == piece.kept.wavelengths { not result.blames_skip }

  window = verdict.window_of(band)
  found = survey.measure(piece.kept, window, tolerances)
  BandResult {
    band,
    survey: found,
    extremes: survey.extremes(piece.kept, window),
    blames_skip: survey.lacks_readings(found.flaw)
      and survey.is_spanned(piece.whole(), window, tolerances.max_gap),
  }
}

// Works out the figures behind `outcome`, which is what `verdict.judge` said of the piece.
pub fn assess(
  piece: Trimmed,
  outcome: Verdict,
  order: Order,
  uncertainty: Percentage,
  max_shift: Wavelength,
) -> Assessment {
  spec allowed = verdict.tolerances_for(piece.kept, order, uncertainty)
  proved require outcome == verdict.deserved(piece.kept, order, uncertainty)

  // No shift changes the verdict.
  claim result is :measured(found)
    and found.verdict == verdict.deserved(piece.kept, order, uncertainty)

  // Each band has this piece's own figures and worst readings.
  claim result is :measured(found)
    and found.uncertainty == allowed.uncertainty
    and found.omits_last == piece.kept.omits_last
    and found.bands.size == order.bands.size
    and every i, band in order.bands { found.bands[i].is_for(piece, band, allowed) }

  // Every failure gets a search, and the piece would pass with each shift that it offers.
  claim (result.shifts() is not none) == (outcome is :failing)
  claim if result.shifts() is some(search) {
    every distance: Int {
      if shift.is_step(distance) and shift.has_shift(search.passing, distance) {
        every band in order.bands { verdict.passes_at(piece.kept, band, distance, allowed) }
      }
    }
  }

  tolerances = verdict.tolerances_for(piece.kept, order, uncertainty)
  bands = order.bands.map(band => assess_band(piece, band, tolerances))
  shifts = if outcome is :failing {
    shift.search(piece.kept, order, uncertainty, max_shift)
  } else {
    none
  }

  :measured(Findings {
    verdict: outcome,
    uncertainty: tolerances.uncertainty,
    bands,
    omits_last: piece.kept.omits_last,
    shifts,
  })
}
