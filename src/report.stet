// The text that the command prints.
import printf
import unicode
import ./advice { Advice }
import ./assessment { Assessment, BandResult, Figures, Findings }
import ./correction { Forecast, Reach }
import ./order { Limit, Order }
import ./run { Run, position_is_listed, spectrum_name }
import ./shift { Search }
import ./steps { Range }
import ./survey { Bounds, Extremes, Flaw, Reading }
import ./units { Wavelength, nm, percent, tenths }
import ./verdict { Verdict }

table label(verdict: Verdict) -> Str {
  :passing   => "pass"
  :remeasure => "RETEST"
  :failing   => "FAIL"
}

// All that's kept of a position until the report is printed. Each is written by the core that
// judged the piece.
pub type Entry {
  pub readonly position: ProofOnly<List<u8>>,
  pub readonly verdict: Verdict,
  pub readonly shifts: Search?,
  pub readonly text: Text,
  pub readonly forecast: Forecast?,  // only if advice was asked for, and the spectrum could be read
}

pub fn entry(name: Str, found: Assessment, max_shift: Wavelength) -> Entry {
  claim result.position == name.bytes and result.verdict == found.verdict()
  claim result.shifts == found.shifts() and result.forecast == found.forecast()
  claim if found.is_listed() {
    result.text.starts_with("\n{name} {label(result.verdict)}\n")
  } else {
    result.text == ""
  }

  Entry {
    position: proof_only(name.bytes),
    verdict: found.verdict(),
    shifts: found.shifts(),
    text: if found.is_listed() { section(name, found, max_shift) } else { "" },
    forecast: found.forecast(),
  }
}

fn section(name: Str, found: Assessment, max_shift: Wavelength) -> Text {
  var text = "\n{name} {label(found.verdict())}\n"
  for line in details(spectrum_name(name), found).lines() { text.add("  {line}\n") }
  if found.shifts() is some(search) { text.add("  {shift_line(search, max_shift)}\n") }
  text.shrink_to_fit()
  text
}

// There's one entry for each of the run's positions, in order.
pub spec fn are_for(entries: [Entry], run: Run) -> Bool {
  entries.size == run.names().size
    and every i, name in run.names() { entries[i].position == name.bytes }
}

// What comes above the entries' own text.
pub fn overview(run: Run, entries: [Entry], max_shift: Wavelength) -> Text {
  proved require are_for(entries, run)
  claim result.starts_with(unicode.format_table(map_cells(run, entries), []))

  verdicts = entries.map(found => found.verdict)
  var out = "{unicode.format_table(map_cells(run, entries), [])}\n{tally(verdicts)}"
  for stretch in run.skips {
    out.add("Readings from {nm(stretch.from)} to {nm(stretch.to)} nm were skipped.\n")
  }

  searches = entries.filter_map(found => found.shifts)
  if not searches.is_empty() { out.add("{shift_summary(searches, max_shift)}\n") }
  out
}

// The cell has the position's name, and the verdict in that same position's entry.
spec fn shows(cell: Str, place: Text?, entries: [Entry]) -> Bool {
  opaque

  name = place else return cell == "."
  any found in entries {
    found.position == name.bytes and cell == "{name} {label(found.verdict)}"
  }
}

spec fn shows_each(cells: [Text], places: [Text?], entries: [Entry]) -> Bool {
  cells.size == places.size and every i, place in places { shows(cells[i], place, entries) }
}

fn map_cells(run: Run, entries: [Entry]) -> List<List<Text>> {
  proved require are_for(entries, run)
  claim result.size == run.rows.size
  claim every i, places in run.rows { shows_each(result[i], places, entries) }

  var rows = List<List<Text>>(), next = 0
  for row, places in run.rows {
    invariant next == run.names_before(row, 0).size

    var cells = List<Text>()
    for column, place in places {
      invariant next == run.names_before(row, column).size
      invariant shows_each(cells, places[..column], entries)

      proof position_is_listed(run, row, column)
      if place is some(name) {
        cells.push("{name} {label(entries[next].verdict)}")
        next += 1
      } else {
        cells.push(".")
      }
    }

    rows.push(cells)
  }

  rows
}

fn tally(verdicts: [Verdict]) -> Text {
  passing = verdicts.count(verdict => verdict is :passing)
  failing = verdicts.count(verdict => verdict is :failing)
  remeasure = verdicts.count(verdict => verdict is :remeasure)
  "{passing} passing, {failing} failing, {remeasure} to measure again\n"
}

fn details(file: Str, found: Assessment) -> Text {
  claim if found is :measured(Findings { figures: some(figures), .. }) {
    result.starts_with(unicode.format_table(limit_rows(figures), []))
  }

  match found {
    :missing => "{file} is missing."
    :damaged(damage) => "{file}, line {damage.line_number}: {damage.fault.message}."
    :measured(findings) =>
      findings.figures.map(figures => limits_table(figures) + remarks(file, figures)) else ""
  }
}

fn remarks(file: Str, figures: Figures) -> Text {
  var text = figures.bands.filter_map(flaw_line).join("")
  if figures.omits_last {
    text.add("The last line of {file} was left out: it has no line ending, so it may be cut.\n")
  }

  text
}

fn limits_table(figures: Figures) -> Text { unicode.format_table(limit_rows(figures), []) }

fn limit_rows(figures: Figures) -> List<List<Text>> {
  // Under the heading, each limit has a row that's made from its own band's findings.
  claim result.size > 0
    and result[1..] == figures.bands.flat_map(found => {
      found.band.limits.map(limit => limit_row(found, limit, figures.uncertainty))
    })

  heading: List<Text> = ["band", "limit", "measured", "worst case", "verdict", "worst reading"]
  var rows: List<List<Text>> = [heading]
  for found in figures.bands {
    for limit in found.band.limits { rows.push(limit_row(found, limit, figures.uncertainty)) }
  }

  rows
}

fn limit_row(found: BandResult, limit: Limit, uncertainty: Size) -> List<Text> {
  claim result.size == 6 and result[0] == found.band.name
  claim result[4] == label(verdict.judge_limit(found.survey, limit, uncertainty))

  // The last cell has the band's highest reading, its lowest or both, each with its own wavelength.
  claim if found.extremes is some(both) {
    highest = "{percent(both.highest.value)} at {nm(both.highest.wavelength)} nm"
    lowest = "{percent(both.lowest.value)} at {nm(both.lowest.wavelength)} nm"
    match limit.statistic {
      :average => result[5] == if limit.direction is :at_most { highest } else { lowest }
      :peak => result[5] == highest
      :dip => result[5] == lowest
      :ripple => result[5] == "{highest}, {lowest}"
    }
  } else {
    result[5] == "-"
  }

  range = verdict.true_range(found.survey, limit.statistic, uncertainty)
  worst_case = if found.survey.flaw is none { worst_end(range, limit) } else { none }
  [
    found.band.name,
    "{limit.statistic.name} {limit.direction.symbol} {percent(limit.value)}",
    measured(found, limit).map(figure => percent(figure)) else "-",
    worst_case.map(figure => percent(figure)) else "-",
    label(verdict.judge_limit(found.survey, limit, uncertainty)),
    found.extremes.map(extremes => worst_reading(extremes, limit)) else "-",
  ]
}

fn worst_end(bounds: Bounds, limit: Limit) -> Int {
  if limit.direction is :at_most { bounds.high } else { bounds.low }
}

// The figure that the readings give, with no uncertainty. Part of a band has no average.
fn measured(found: BandResult, limit: Limit) -> Int? {
  extremes = try found.extremes
  match limit.statistic {
    :average if found.survey.flaw is not none => none
    :average => worst_end(found.survey.average, limit)
    :peak => Int(extremes.highest.value)
    :dip => Int(extremes.lowest.value)
    :ripple => Int(extremes.highest.value) - extremes.lowest.value
  }
}

fn worst_reading(extremes: Extremes, limit: Limit) -> Text {
  match (limit.statistic, limit.direction) {
    (:peak, _) | (:average, :at_most) => reading_text(extremes.highest)
    (:dip, _) | (:average, :at_least) => reading_text(extremes.lowest)
    (:ripple, _) => "{reading_text(extremes.highest)}, {reading_text(extremes.lowest)}"
  }
}

fn reading_text(reading: Reading) -> Text {
  "{percent(reading.value)} at {nm(reading.wavelength)} nm"
}

fn flaw_line(found: BandResult) -> Text? {
  reason = flaw_text(try found.survey.flaw)
  band = found.band
  name = printf.replace_control_chars(band.name)
  cause = if found.blames_skip { " A skip caused that." } else { "" }
  "Band {name} ({nm(band.from)} to {nm(band.to)} nm) wasn't fully measured: {reason}.{cause}\n"
}

fn flaw_text(flaw: Flaw) -> Text {
  match flaw {
    :no_readings => "it has no readings"
    :starts_at(wavelength) => "the readings start at {nm(wavelength)} nm"
    :stops_at(wavelength) => "the readings stop at {nm(wavelength)} nm"
    :gap(width) => "a gap of {nm(width)} nm is wider than the order allows"
    :impossible(value) => "a reading of {percent(value)}% is impossible"
  }
}

fn shift_summary(searches: [Search], max_shift: Wavelength) -> Text {
  if steps.nearest(shift.common(searches)) is some(range) {
    return "One shift explains every failure: each would pass if moved {movement(range)}."
  }

  explained = searches.count(search => not search.passing.is_empty())
  if explained == searches.size {
    return "A shift explains each failure, but no one shift suits all."
  }

  unclear = searches.count(search => search.is_unclear)
  share = "{explained} of {searches.size.with_noun("failure", "failures")}"
  doubt = if unclear > 0 { ", and can't be ruled out for {unclear}" } else { "" }
  "A shift of up to {nm(max_shift)} nm explains {share}{doubt}."
}

fn shift_line(search: Search, max_shift: Wavelength) -> Text {
  if steps.nearest(search.passing) is some(range) {
    "A shift explains it: it would pass if moved {movement(range)}."
  } else if search.is_unclear {
    "A shift can't be ruled out: none up to {nm(max_shift)} nm passes, but some don't clearly fail."
  } else {
    "No shift of up to {nm(max_shift)} nm explains it."
  }
}

// The shifts are all on one side of zero, since the piece fails as it is.
fn movement(range: Range) -> Text {
  shifts = shift.distances(range)
  (least, most, side) = if shifts.low > 0 {
    (shifts.low, shifts.high, "longer")
  } else {
    (-shifts.high, -shifts.low, "shorter")
  }

  distance = if least == most { nm(least) } else { "{nm(least)} to {nm(most)}" }
  "{distance} nm toward {side} wavelengths"
}

// What comes below the entries' own text, with `--next-run`.
pub fn next_run(names: [Str], entries: [Entry], wanted: Order, reach: Reach) -> Text {
  forecasts = entries.map(found => found.forecast)
  scans = short_scans_line(forecasts, wanted, reach)
  best = advice.advise(forecasts, reach)
    else return "\nNext run: no correction of up to {tenths(reach)}% makes any position pass.\n{scans}"

  var text = "\n{advice_lines(best, entries.size, reach)}{scans}"
  var rows: List<List<Text>> = [["position", "now", "next", "passes with"]]
  for i, found in entries { rows.push(forecast_row(names[i], found, best.step, reach)) }
  for line in unicode.format_table(rows, []).lines() { text.add("  {line}\n") }
  text
}

fn advice_lines(best: Advice, positions: Int, reach: Reach) -> Text {
  var text = "Next run: {instruction(best.step)}.\n"
  text.add("{best.passes} of {positions} would pass with {range_text(best.range)}. ")
  text.add("That gains {best.gains} and loses {best.losses}.\n")
  if best.open_end is some(end) {
    text.add("The scans can't show whether that range goes on beyond {step_text(end)}.\n")
  }

  if best.range.low == -reach or best.range.high == reach {
    text.add("That range reaches the end of the search.\n")
  }

  text
}

fn instruction(step: Int) -> Text {
  if step == 0 { return "keep the thickness" }
  "make every layer {tenths(step.abs())}% {if step > 0 { "thicker" } else { "thinner" }}"
}

fn short_scans_line(forecasts: [Forecast?], wanted: Order, reach: Reach) -> Text {
  count = forecasts.count(forecast => forecast is some(known) and known.is_short)
  if count == 0 { return "" }
  searched = correction.searched_window(wanted, reach)
  "Scans that don't cover the search's {nm(searched.from)} to {nm(searched.to)} nm: {count}.\n"
}

// There's nothing to measure again in a run that hasn't been coated.
fn forecast_label(verdict: Verdict) -> Str {
  if verdict is :remeasure { "unsure" } else { label(verdict) }
}

fn forecast_row(name: Str, found: Entry, step: Int, reach: Reach) -> List<Text> {
  ranges = advice.passing_ranges(found.forecast, reach)
  [
    name,
    label(found.verdict),
    forecast_label(correction.verdict_at(found.forecast, step)),
    if ranges.is_empty() { "none" } else { ranges.map(range_text).join(", ") },
  ]
}

fn range_text(range: Range) -> Text {
  if range.low == range.high { return step_text(range.low) }
  "{step_text(range.low)} to {step_text(range.high)}"
}

fn step_text(step: Int) -> Text {
  if step > 0 { "+{tenths(step)}%" } else { "{tenths(step)}%" }
}
