// The text that the command prints.
import unicode
import ./run { Run }
import ./verdict { Verdict }

table label(verdict: Verdict) -> Str {
  :passing   => "pass"
  :remeasure => "RETEST"
  :failing   => "FAIL"
}

// `verdicts` are in the order of the run's positions.
pub fn chamber_map(run: Run, verdicts: [Verdict]) -> Text {
  var rows = List<List<Text>>(), next = 0
  for row in run.rows {
    var cells = List<Text>()
    for place in row {
      if place is some(name) {
        cells.push("{name} {label(verdicts[next])}")
        next += 1
      } else {
        cells.push(".")
      }
    }

    rows.push(cells)
  }

  unicode.format_table(rows, [])
}

pub fn tally(verdicts: [Verdict]) -> Text {
  passing = verdicts.count(verdict => verdict is :passing)
  failing = verdicts.count(verdict => verdict is :failing)
  remeasure = verdicts.count(verdict => verdict is :remeasure)
  "{passing} passing, {failing} failing, {remeasure} to measure again\n"
}
