// Whether a failure is only a matter of the right curve in the wrong place, as when the layers came
// out a little too thick or too thin. A positive shift moves the curve to longer wavelengths.
import ./order { Band, Order }
import ./spectrum { Spectrum }
import ./steps { Range, has_step, is_within, stay_within }
import ./survey { Bounds, Tolerances }
import ./sweep
import ./units { Percentage, Wavelength, max_units }
import ./verdict { Verdict, fails_at, passes_at }

pub const step_size = 100  // 0.1 nm
const max_steps = max_units / step_size

pub data Search {
  passing: List<Range>,  // the steps with which the piece would pass, in order
  is_unclear: Bool,      // whether none passes, but some shift would need another measurement
}

// Accounts for every step, since a curve with ripples can pass at one shift and fail on both sides
// of it. It settles a whole range of them at once where it can, and otherwise halves the range.
pub fn search(
  spectrum: Spectrum,
  order: Order,
  uncertainty: Percentage,
  max_shift: Wavelength,
) -> Search {
  spec allowed = verdict.tolerances_for(spectrum, order, uncertainty)

  // The piece would pass with each shift that's found.
  claim every range in result.passing {
    every step in range.low..range.high + 1 {
      -max_shift <= step * step_size <= max_shift
        and verdict.judge(spectrum, order, uncertainty, step * step_size) is :passing
    }
  }

  // None is missed, either.
  claim every step: Int {
    has_step(result.passing, step)
      == (-max_shift <= step * step_size <= max_shift
        and every band in order.bands { passes_at(spectrum, band, step * step_size, allowed) })
  }

  // A shift is only ruled out if the piece would fail with each one.
  claim if result.passing.is_empty() and not result.is_unclear {
    every step: Int {
      if -max_shift <= step * step_size <= max_shift {
        any band in order.bands { fails_at(spectrum, band, step * step_size, allowed) }
      }
    }
  }

  tolerances = verdict.tolerances_for(spectrum, order, uncertainty)
  reach = Int(max_shift) / step_size
  all_steps = Range { low: -reach, high: reach }

  bands = hardest_first(spectrum, order.bands, tolerances)
  var passing: List<Range> = [all_steps]
  for at, band in bands {
    invariant stay_within(passing, max_steps)
    invariant every step: Int {
      has_step(passing, step)
        == (-reach <= step <= reach
          and every i in 0..at { passes_at(spectrum, bands[i], step * step_size, tolerances) })
    }

    passing = keep_passing(spectrum, band, passing, tolerances)
  }

  is_unclear = passing.is_empty() and not fails_throughout(spectrum, bands, all_steps, tolerances)
  Search { passing, is_unclear }
}

// A band that doesn't pass as it is rules out the most shifts, which the rest can then skip.
fn hardest_first(spectrum: Spectrum, bands: [Band], tolerances: Tolerances) -> List<read Band> {
  claim every band in bands {
    any other in result { identical(band, other) }
  }

  claim every band in result {
    any other in bands { identical(band, other) }
  }

  var sorted = List<read Band>()
  for band in bands {
    is_met = judge_at(spectrum, band, 0, tolerances) is :passing
    sorted.insert(if is_met { sorted.size } else { 0 }, band)
  }

  sorted
}

// The parts of `ranges` with which the band would pass.
fn keep_passing(
  spectrum: Spectrum,
  band: Band,
  ranges: [Range],
  tolerances: Tolerances,
) -> List<Range> {
  proved require stay_within(ranges, max_steps)
  claim stay_within(result, max_steps)
  claim every step: Int {
    has_step(result, step)
      == (has_step(ranges, step) and passes_at(spectrum, band, step * step_size, tolerances))
  }

  var kept = List<Range>()
  for range in ranges { add_passing(spectrum, band, range, tolerances, edit kept) }
  kept
}

fn judge_at(spectrum: Spectrum, band: Band, step: Int, tolerances: Tolerances) -> Verdict {
  proved require -max_steps <= step <= max_steps
  claim (result is :passing) == passes_at(spectrum, band, step * step_size, tolerances)
  claim (result is :failing) == fails_at(spectrum, band, step * step_size, tolerances)

  verdict.judge_band(spectrum, verdict.window_of(band, step * step_size), band.limits, tolerances)
}

// The least and the most that these steps move a curve.
pub fn distances(range: Range) -> Bounds {
  Bounds { low: range.low * step_size, high: range.high * step_size }
}

// A sweep costs as much as judging two shifts and may settle nothing, so a few are judged singly.
fn is_short(range: Range) -> Bool { range.high - range.low < 4 }

// Adds the steps of `range` with which the band would pass.
fn add_passing(
  spectrum: Spectrum,
  band: Band,
  range: Range,
  tolerances: Tolerances,
  edit passing: List<Range>,
) {
  proved require -max_steps <= range.low, range.high <= max_steps, stay_within(passing, max_steps)
  claim stay_within(passing, max_steps)
  claim every step: Int {
    has_step(passing, step)
      == (has_step(old passing, step)
        or range.low <= step <= range.high
          and passes_at(spectrum, band, step * step_size, tolerances))
  }

  if is_short(range) {
    for step in range.low..range.high + 1 {
      if judge_at(spectrum, band, step, tolerances) is :passing {
        steps.add(edit passing, Range { low: step, high: step })
      }
    }

    return
  }

  swept = sweep.measure(spectrum, band, distances(range), tolerances)
  if swept.always_passes(band.limits) {
    steps.add(edit passing, range)
  } else if not swept.never_passes(band.limits) {
    for half in range.halves() { add_passing(spectrum, band, half, tolerances, edit passing) }
  }
}

fn fails_throughout(
  spectrum: Spectrum,
  bands: [read Band],
  range: Range,
  tolerances: Tolerances,
) -> Bool {
  proved require -max_steps <= range.low, range.high <= max_steps
  claim if result {
    every step in range.low..range.high + 1 {
      any band in bands { fails_at(spectrum, band, step * step_size, tolerances) }
    }
  }

  if is_short(range) {
    for step in range.low..range.high + 1 {
      if not bands.any(band => judge_at(spectrum, band, step, tolerances) is :failing) {
        return false
      }
    }

    return true
  }

  shifts = distances(range)
  bands.any(band => sweep.measure(spectrum, band, shifts, tolerances).always_fails(band.limits))
    or range.halves().all(half => fails_throughout(spectrum, bands, half, tolerances))
}

// The steps with which all of these pieces would pass.
pub fn common(searches: [Search]) -> List<Range> {
  claim every range in result {
    every found in searches { is_within(range, found.passing) }
  }

  first = searches.first() else return []
  var ranges = copy first.passing
  for other in searches[1..] { ranges = steps.overlap(ranges, other.passing) }
  ranges
}
