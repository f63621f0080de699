import random
import ./job { Job }
import ./model
import ./scans
import ./skip { Skips }
import ./spectrum { Spectrum }
import ./units { Percentage }

fn assess(
  readings: Spectrum,
  wanted: Order,
  uncertainty: Percentage,
  max_shift: Wavelength,
) -> Assessment {
  job = Job {
    wanted,
    uncertainty,
    decimal_mark: :point,
    skips: Skips([]),
    max_shift,
    lists_passes: true,
    reach: none,
  }

  :measured(assessment.assess(skip.leave_out(readings, job.skips), job))
}

fn details_of(limits: Str, readings: Str) -> Text {
  wanted = order.parse("max-gap 10\nband blue 400 420\n{limits}")
  piece = scans.parse(readings) catch damage { return details("A1.csv", :damaged(damage)) }
  details("A1.csv", assess(piece, wanted, 20_000, 0)).trim_end()
}

test "each limit has its figures and its worst reading" {
  limits = "average <= 0.5\naverage >= 0.1\npeak <= 0.6\ndip >= 0.2\nripple <= 0.52"
  expect details_of(limits, "400,0.2 410,0.6 420,0.1") == """
    band  limit           measured  worst case  verdict  worst reading
    blue  average <= 0.5  0.375     0.395       pass     0.6 at 410 nm
    blue  average >= 0.1  0.375     0.355       pass     0.1 at 420 nm
    blue  peak <= 0.6     0.6       0.62        RETEST   0.6 at 410 nm
    blue  dip >= 0.2      0.1       0.08        FAIL     0.1 at 420 nm
    blue  ripple <= 0.52  0.5       0.54        RETEST   0.6 at 410 nm, 0.1 at 420 nm
    """
}

test "the worst case includes an edge that's between readings" {
  expect details_of("peak <= 1", "400,0.1 410,0.1 419,0.2 421,5") == """
    band  limit      measured  worst case  verdict  worst reading
    blue  peak <= 1  0.2       2.62        RETEST   0.2 at 419 nm
    """
}

test "part of a band has no average and no worst case" {
  expect details_of("average <= 0.5\npeak <= 1", "400,0.2 410,3") == """
    band  limit           measured  worst case  verdict  worst reading
    blue  average <= 0.5  -         -           RETEST   3 at 410 nm
    blue  peak <= 1       3         -           FAIL     3 at 410 nm
    Band blue (400 to 420 nm) wasn't fully measured: the readings stop at 410 nm.
    """
}

test "the report says why to measure again" {
  (readings, reason) = each(
    ("500,1", ": it has no readings."),
    ("400.5,1 410,1 420,1", ": the readings start at 400.5 nm."),
    ("400,1 420,1", ": a gap of 20 nm is wider than the order allows."),
    ("400,1 410,-999 420,1", ": a reading of -999% is impossible."),
    ("400,1 400,1", "A1.csv, line 2: the wavelength is repeated or out of order."),
  )
  expect details_of("peak <= 5", readings).ends_with(reason)
  expect details("A1.csv", :missing) == "A1.csv is missing."
}

// The ends are in steps of 0.1 nm.
fn explained_by(low: Int, high: Int) -> Search {
  Search { passing: [Range { low, high }], is_unclear: false }
}

const unclear = Search { passing: [], is_unclear: true }
const ruled_out = Search { passing: [], is_unclear: false }

test "each failure says whether a shift explains it" {
  expect shift_line(explained_by(-7, -5), 5000)
    == "A shift explains it: it would pass if moved 0.5 to 0.7 nm toward shorter wavelengths."
  expect shift_line(explained_by(12, 12), 5000)
    == "A shift explains it: it would pass if moved 1.2 nm toward longer wavelengths."
  expect shift_line(unclear, 5000)
    == "A shift can't be ruled out: none up to 5 nm passes, but some don't clearly fail."
  expect shift_line(ruled_out, 5000) == "No shift of up to 5 nm explains it."
}

test "the summary says whether one shift explains the whole run" {
  expect shift_summary([explained_by(1, 2), explained_by(2, 3)], 5000)
    == "One shift explains every failure: each would pass if moved 0.2 nm toward longer wavelengths."
  expect shift_summary([explained_by(1, 1), explained_by(-1, -1)], 5000)
    == "A shift explains each failure, but no one shift suits all."
  expect shift_summary([explained_by(1, 1), unclear, ruled_out], 5000)
    == "A shift of up to 5 nm explains 1 of 3 failures, and can't be ruled out for 1."
  expect shift_summary([ruled_out], 5000) == "A shift of up to 5 nm explains 0 of 1 failure."
}

// The shifts that a person would take from "moved 0.5 to 0.7 nm toward shorter wavelengths".
fn shifts_offered(text: Str) -> List<Int> {
  (_, some(advice)) = text.cut_text("would pass if moved ") else return []
  distances = advice.words().filter_map(word => units.read_wavelength(word))
  (least, most) = (Int(distances[0]), Int(distances[distances.size - 1]))
  sign = if advice.contains("longer") { 1 } else { -1 }
  List.filled_by((most - least) / 100 + 1, i => sign * (least + 100 * i))
}

test "moving a failed piece's readings as its report says would pass it" {
  var rng = random.new(1), tried = List<Int>()
  for _ in 0..400 {
    case = model.any_case(edit rng, 50)
    found = assess(case.spectrum, case.order, case.uncertainty, 2000)
    for distance in shifts_offered(entry("A1", found, 2000).text) {
      moved = model.points_of(case.spectrum, distance)
      expect model.plain_verdict(moved, case.order, case.uncertainty) is :passing
      tried.push(distance)
    }
  }

  expect tried.any(distance => distance < 0) and tried.any(distance => distance > 0)
}
