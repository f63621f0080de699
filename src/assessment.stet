// Everything that the report says about one position. The readings themselves aren't kept.
import ./correction { Forecast }
import ./curve
import ./job { Job }
import ./order { Band }
import ./shift { Search }
import ./reader { Damage }
import ./skip { Trimmed }
import ./steps
import ./survey { Extremes, Survey, Tolerances }
import ./verdict { Verdict }

pub data BandResult {
  band: Band,
  survey: Survey,
  extremes: Extremes?,
  blames_skip: Bool,  // whether the band only lacks readings because some were skipped
}

pub data Figures {
  uncertainty: Size,
  bands: List<BandResult>,
  omits_last: Bool,  // whether the file's last reading was left out
}

pub data Findings {
  verdict: Verdict,
  figures: Figures?,    // for a piece that passes, only if passes are listed
  shifts: Search?,      // only for a piece that fails
  forecast: Forecast?,  // only if advice was asked for
}

pub type Assessment = missing | damaged(Damage) | measured(Findings)

pub fn Assessment.verdict(self) -> Verdict {
  claim result == if self is :measured(findings) { findings.verdict } else { :remeasure }

  match self {
    :missing | :damaged(_) => :remeasure
    :measured(findings) => findings.verdict
  }
}

pub fn Assessment.shifts(self) -> Search? {
  if self is :measured(findings) { findings.shifts } else { none }
}

pub fn Assessment.forecast(self) -> Forecast? {
  if self is :measured(findings) { findings.forecast } else { none }
}

// Whether the position has a section of its own below the map.
pub fn Assessment.is_listed(self) -> Bool { self is not :measured(Findings { figures: none, .. }) }

spec fn BandResult.is_for(self, piece: Trimmed, band: Band, allowed: Tolerances) -> Bool {
  opaque

  @band == band
    and survey.is_survey_of(@survey, piece.kept, verdict.moved(band, 0), allowed)
    and survey.matches_scan(@extremes, piece.kept, verdict.moved(band, 0))
    and @blames_skip
      == (survey.lacks_readings(@survey.flaw)
        and curve.is_spanned(piece.whole(), verdict.moved(band, 0), allowed.max_gap))
}

fn assess_band(piece: Trimmed, band: Band, tolerances: Tolerances) -> BandResult {
  claim result.is_for(piece, band, tolerances)

  // A skip that left out nothing is never blamed, or a scan that's really short wouldn't be redone.
  claim if piece.whole().wavelengths == piece.kept.wavelengths { not result.blames_skip }

  window = verdict.window_of(band)
  found = survey.measure(piece.kept, window, tolerances)
  BandResult {
    band,
    survey: found,
    extremes: survey.extremes(piece.kept, window),
    blames_skip: survey.lacks_readings(found.flaw)
      and survey.is_spanned(piece.whole(), window, tolerances.max_gap),
  }
}

fn figures_of(piece: Trimmed, job: Job) -> Figures {
  tolerances = verdict.tolerances_for(piece.kept, job.wanted, job.uncertainty)
  Figures {
    uncertainty: tolerances.uncertainty,
    bands: job.wanted.bands.map(band => assess_band(piece, band, tolerances)),
    omits_last: piece.kept.omits_last,
  }
}

pub fn assess(piece: Trimmed, job: Job) -> Findings {
  spec allowed = verdict.tolerances_for(piece.kept, job.wanted, job.uncertainty)

  // No shift or correction changes the verdict.
  claim result.verdict == verdict.deserved(piece.kept, job.wanted, job.uncertainty)

  // Each band has this piece's own figures and worst readings, unless it's a pass that isn't
  // listed.
  claim (result.figures is none) == (result.verdict is :passing and not job.lists_passes)
  claim if result.figures is some(found) {
    found.uncertainty == allowed.uncertainty
      and found.omits_last == piece.kept.omits_last
      and found.bands.size == job.wanted.bands.size
      and every i, band in job.wanted.bands { found.bands[i].is_for(piece, band, allowed) }
  }

  // Every failure gets a search, and the piece would pass with each shift that it offers.
  claim (result.shifts is not none) == (result.verdict is :failing)
  claim if result.shifts is some(search) {
    every step: Int {
      if steps.has_step(search.passing, step) {
        every band in job.wanted.bands {
          verdict.passes_at(piece.kept, band, step * shift.step_size, allowed)
        }
      }
    }
  }

  // If advice was asked for, the forecast comes from the same readings.
  claim if job.reach is some(reach) {
    result.forecast is some(known) and known.is_for(piece.kept, job.wanted, job.uncertainty, reach)
  }

  (readings, wanted, uncertainty) = (piece.kept, job.wanted, job.uncertainty)
  outcome = verdict.judge(readings, wanted, uncertainty)
  is_listed = outcome is not :passing or job.lists_passes
  Findings {
    verdict: outcome,
    figures: if is_listed { figures_of(piece, job) } else { none },
    shifts: if outcome is :failing {
      shift.search(readings, wanted, uncertainty, job.max_shift)
    } else {
      none
    },
    forecast: job.reach.map(reach => correction.forecast(readings, wanted, uncertainty, reach)),
  }
}
