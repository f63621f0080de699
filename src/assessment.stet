// Everything that the report says about one position. The readings themselves aren't kept.
import ./order { Band, Order }
import ./spectrum { Damage }
import ./survey { Extremes, Survey }
import ./units { Percentage }
import ./verdict { Verdict }

pub data BandResult { band: Band, survey: Survey, extremes: Extremes? }
pub data Findings { verdict: Verdict, uncertainty: Size, bands: List<BandResult> }
pub type Assessment = missing | damaged(Damage) | measured(Findings)

pub fn Assessment.verdict(self) -> Verdict {
  match self {
    :missing | :damaged(_) => :remeasure
    :measured(findings) => findings.verdict
  }
}

pub fn assess(file: [u8], order: Order, uncertainty: Percentage) -> Assessment {
  piece = spectrum.parse(file) catch damage { return :damaged(damage) }
  tolerances = verdict.tolerances_for(piece, order, uncertainty)
  bands = order.bands.map(band => BandResult {
    band,
    survey: survey.measure(piece, verdict.window_of(band), tolerances),
    extremes: survey.extremes(piece, verdict.window_of(band)),
  })

  :measured(Findings {
    verdict: verdict.judge(piece, order, uncertainty),
    uncertainty: tolerances.uncertainty,
    bands,
  })
}
