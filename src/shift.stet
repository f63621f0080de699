// Whether a failure is only a matter of the right curve in the wrong place, as when the layers came
// out a little too thick or too thin. A positive shift moves the curve to longer wavelengths.
import ./order { Band, Order }
import ./spectrum { Spectrum }
import ./survey { Bounds, Tolerances }
import ./sweep
import ./units { Percentage, Wavelength }
import ./verdict

pub const step = 100  // 0.1 nm

pub data Search {
  passing: List<Bounds>,  // the unbroken runs of shifts with which the piece would pass, in order
  is_unclear: Bool,       // whether none passes, but some shift would need another measurement
}

// Accounts for every step, since a curve with ripples can pass at one shift and fail on both sides
// of it. It settles a whole range of them at once where it can, and otherwise halves the range.
pub fn search(
  spectrum: Spectrum,
  order: Order,
  uncertainty: Percentage,
  max_shift: Wavelength,
) -> Search {
  tested claim every run in result.passing {
    every index in run.low / step..run.high / step + 1 {
      -max_shift <= index * step <= max_shift
        and verdict.judge(spectrum, order, uncertainty, index * step) is :passing
    }
  }

  tolerances = verdict.tolerances_for(spectrum, order, uncertainty)
  furthest = Int(max_shift) / step * step
  all_shifts = Bounds { low: -furthest, high: furthest }

  // A band that doesn't pass as it is rules out the most shifts, which the rest can then skip.
  var bands = List<read Band>()
  for band in order.bands {
    is_met = judge_at(spectrum, band, 0, tolerances) is :passing
    bands.insert(if is_met { bands.size } else { 0 }, band)
  }

  var passing: List<Bounds> = [all_shifts]
  for band in bands {
    for shifts in replace(edit passing, []) {
      add_passing(spectrum, band, shifts, tolerances, edit passing)
    }
  }

  is_unclear = passing.is_empty() and not fails_throughout(spectrum, bands, all_shifts, tolerances)
  Search { passing, is_unclear }
}

fn judge_at(spectrum: Spectrum, band: Band, shift: Int, tolerances: Tolerances) -> verdict.Verdict {
  verdict.judge_band(spectrum, verdict.window_of(band, shift), band.limits, tolerances)
}

// A sweep costs as much as judging two shifts and may settle nothing, so a few are judged singly.
fn is_short(shifts: Bounds) -> Bool { shifts.high - shifts.low < 4 * step }

fn halves(shifts: Bounds) -> [Bounds; 2] {
  middle = shifts.low + (shifts.high - shifts.low) / (2 * step) * step
  [Bounds { ..shifts, high: middle }, Bounds { ..shifts, low: middle + step }]
}

// Adds those of `shifts` with which the band would pass.
fn add_passing(
  spectrum: Spectrum,
  band: Band,
  shifts: Bounds,
  tolerances: Tolerances,
  edit runs: List<Bounds>,
) {
  if is_short(shifts) {
    for shift in shifts.low..=shifts.high by step {
      if judge_at(spectrum, band, shift, tolerances) is :passing {
        add_run(edit runs, Bounds { low: shift, high: shift })
      }
    }

    return
  }

  swept = sweep.measure(spectrum, band, shifts, tolerances)
  if swept.always_passes(band.limits) {
    add_run(edit runs, shifts)
  } else if not swept.never_passes(band.limits) {
    for half in halves(shifts) { add_passing(spectrum, band, half, tolerances, edit runs) }
  }
}

fn add_run(edit runs: List<Bounds>, shifts: Bounds) {
  if edit runs.last() is some(last) and last.high + step == shifts.low {
    last.high = shifts.high
  } else {
    runs.push(shifts)
  }
}

fn fails_throughout(
  spectrum: Spectrum,
  bands: [read Band],
  shifts: Bounds,
  tolerances: Tolerances,
) -> Bool {
  if is_short(shifts) {
    for shift in shifts.low..=shifts.high by step {
      if not bands.any(band => judge_at(spectrum, band, shift, tolerances) is :failing) {
        return false
      }
    }

    return true
  }

  bands.any(band => sweep.measure(spectrum, band, shifts, tolerances).always_fails(band.limits))
    or halves(shifts).all(half => fails_throughout(spectrum, bands, half, tolerances))
}

// The run that has the smallest shift. A tie goes to shorter wavelengths.
pub fn nearest_run(runs: [Bounds]) -> Bounds? { runs.min_by(run => max(run.low, -run.high)) }

// The shifts with which all of these pieces would pass.
pub fn common(searches: [Search]) -> List<Bounds> {
  first = searches.first() else return []
  var runs = copy first.passing
  for other in searches[1..] { runs = overlap(runs, other.passing) }
  runs
}

fn overlap(these: [Bounds], those: [Bounds]) -> List<Bounds> {
  var both = List<Bounds>(), i = 0, j = 0
  while i < these.size and j < those.size {
    (this, that) = (these[i], those[j])
    shared = Bounds { low: max(this.low, that.low), high: min(this.high, that.high) }
    if shared.low <= shared.high { both.push(shared) }
    if this.high < that.high { i += 1 } else { j += 1 }
  }

  both
}
