// Whether a failure is only a matter of the right curve in the wrong place, as when the layers came
// out a little too thick or too thin. A positive shift moves the curve to longer wavelengths.
import ./order { Band, Order }
import ./spectrum { Spectrum }
import ./survey { Bounds, Tolerances }
import ./sweep
import ./units { Percentage, Wavelength, max_units }
import ./verdict { fails_at, passes_at }

pub const step = 100  // 0.1 nm

pub data Search {
  passing: List<Bounds>,  // the unbroken runs of shifts with which the piece would pass, in order
  is_unclear: Bool,       // whether none passes, but some shift would need another measurement
}

pub spec fn has_shift(runs: [Bounds], shift: Int) -> Bool {
  any run in runs { run.low <= shift <= run.high }
}

pub spec fn is_step(shift: Int) -> Bool { shift % step == 0 and -max_units <= shift <= max_units }

pub spec fn is_run(run: Bounds) -> Bool {
  is_step(run.low) and is_step(run.high) and run.low <= run.high
}

// Accounts for every step, since a curve with ripples can pass at one shift and fail on both sides
// of it. It settles a whole range of them at once where it can, and otherwise halves the range.
pub fn search(
  spectrum: Spectrum,
  order: Order,
  uncertainty: Percentage,
  max_shift: Wavelength,
) -> Search {
  spec allowed = verdict.tolerances_for(spectrum, order, uncertainty)

  // The piece would pass with each shift that's found.
  claim every run in result.passing {
    every index in run.low / step..run.high / step + 1 {
      -max_shift <= index * step <= max_shift
        and verdict.judge(spectrum, order, uncertainty, index * step) is :passing
    }
  }

  // None is missed, either.
  claim every run in result.passing { is_run(run) }
  claim every shift: Int {
    if is_step(shift) {
      has_shift(result.passing, shift)
        == (-max_shift <= shift <= max_shift
          and every band in order.bands { passes_at(spectrum, band, shift, allowed) })
    }
  }

  // A shift is only ruled out if the piece would fail with each one.
  claim if result.passing.is_empty() and not result.is_unclear {
    every shift in -Int(max_shift)..max_shift + 1 {
      if is_step(shift) {
        any band in order.bands { fails_at(spectrum, band, shift, allowed) }
      }
    }
  }

  tolerances = verdict.tolerances_for(spectrum, order, uncertainty)
  furthest = Int(max_shift) / step * step
  all_shifts = Bounds { low: -furthest, high: furthest }

  bands = hardest_first(spectrum, order.bands, tolerances)
  var passing: List<Bounds> = [all_shifts]
  for at, band in bands {
    invariant every run in passing { is_run(run) }
    invariant every shift: Int {
      if is_step(shift) {
        has_shift(passing, shift)
          == (-furthest <= shift <= furthest
            and every i in 0..at { passes_at(spectrum, bands[i], shift, tolerances) })
      }
    }

    passing = keep_passing(spectrum, band, passing, tolerances)
  }

  is_unclear = passing.is_empty() and not fails_throughout(spectrum, bands, all_shifts, tolerances)
  Search { passing, is_unclear }
}

// A band that doesn't pass as it is rules out the most shifts, which the rest can then skip.
fn hardest_first(spectrum: Spectrum, bands: [Band], tolerances: Tolerances) -> List<read Band> {
  claim every band in bands {
    any other in result { identical(band, other) }
  }

  claim every band in result {
    any other in bands { identical(band, other) }
  }

  var sorted = List<read Band>()
  for band in bands {
    is_met = judge_at(spectrum, band, 0, tolerances) is :passing
    sorted.insert(if is_met { sorted.size } else { 0 }, band)
  }

  sorted
}

// The parts of `runs` with which the band would pass.
fn keep_passing(
  spectrum: Spectrum,
  band: Band,
  runs: [Bounds],
  tolerances: Tolerances,
) -> List<Bounds> {
  proved require every run in runs { is_run(run) }
  claim every run in result { is_run(run) }
  claim every shift: Int {
    if is_step(shift) {
      has_shift(result, shift)
        == (has_shift(runs, shift) and passes_at(spectrum, band, shift, tolerances))
    }
  }

  var kept = List<Bounds>()
  for shifts in runs { add_passing(spectrum, band, shifts, tolerances, edit kept) }
  kept
}

fn judge_at(spectrum: Spectrum, band: Band, shift: Int, tolerances: Tolerances) -> verdict.Verdict {
  proved require -max_units <= shift <= max_units
  claim (result is :passing) == passes_at(spectrum, band, shift, tolerances)
  claim (result is :failing) == fails_at(spectrum, band, shift, tolerances)

  verdict.judge_band(spectrum, verdict.window_of(band, shift), band.limits, tolerances)
}

// A sweep costs as much as judging two shifts and may settle nothing, so a few are judged singly.
fn is_short(shifts: Bounds) -> Bool { shifts.high - shifts.low < 4 * step }

fn halves(shifts: Bounds) -> [Bounds; 2] {
  proved require is_run(shifts), shifts.low < shifts.high
  claim is_run(result[0]) and is_run(result[1]) and result[0].high + step == result[1].low
  claim result[0].low == shifts.low and result[1].high == shifts.high

  middle = shifts.low + (shifts.high - shifts.low) / (2 * step) * step
  [Bounds { ..shifts, high: middle }, Bounds { ..shifts, low: middle + step }]
}

// Adds those of `shifts` with which the band would pass.
fn add_passing(
  spectrum: Spectrum,
  band: Band,
  shifts: Bounds,
  tolerances: Tolerances,
  edit runs: List<Bounds>,
) {
  proved require is_run(shifts), every run in runs { is_run(run) }
  claim every run in runs { is_run(run) }
  claim every other: Int {
    if is_step(other) {
      has_shift(runs, other)
        == (has_shift(old runs, other)
          or shifts.low <= other <= shifts.high and passes_at(spectrum, band, other, tolerances))
    }
  }

  if is_short(shifts) {
    for shift in shifts.low..=shifts.high by step {
      if judge_at(spectrum, band, shift, tolerances) is :passing {
        add_run(edit runs, Bounds { low: shift, high: shift })
      }
    }

    return
  }

  swept = sweep.measure(spectrum, band, shifts, tolerances)
  if swept.always_passes(band.limits) {
    add_run(edit runs, shifts)
  } else if not swept.never_passes(band.limits) {
    for half in halves(shifts) { add_passing(spectrum, band, half, tolerances, edit runs) }
  }
}

fn add_run(edit runs: List<Bounds>, shifts: Bounds) {
  proved require is_run(shifts), every run in runs { is_run(run) }
  claim every run in runs { is_run(run) }
  claim every shift: Int {
    if is_step(shift) {
      has_shift(runs, shift) == (has_shift(old runs, shift) or shifts.low <= shift <= shifts.high)
    }
  }

  if edit runs.last() is some(last) and last.high + step == shifts.low {
    last.high = shifts.high
  } else {
    runs.push(shifts)
  }
}

fn fails_throughout(
  spectrum: Spectrum,
  bands: [read Band],
  shifts: Bounds,
  tolerances: Tolerances,
) -> Bool {
  proved require is_run(shifts)
  claim if result {
    every other in shifts.low..shifts.high + 1 {
      if is_step(other) {
        any band in bands { fails_at(spectrum, band, other, tolerances) }
      }
    }
  }

  if is_short(shifts) {
    for shift in shifts.low..=shifts.high by step {
      invariant is_step(shift) and every other in shifts.low..shift {
        if is_step(other) {
          any band in bands { fails_at(spectrum, band, other, tolerances) }
        }
      }

      if not bands.any(band => judge_at(spectrum, band, shift, tolerances) is :failing) {
        return false
      }
    }

    return true
  }

  bands.any(band => sweep.measure(spectrum, band, shifts, tolerances).always_fails(band.limits))
    or halves(shifts).all(half => fails_throughout(spectrum, bands, half, tolerances))
}

// The run that has the smallest shift. A tie goes to shorter wavelengths.
pub fn nearest_run(runs: [Bounds]) -> Bounds? {
  claim if result is some(run) { runs.has(run) } else { runs.is_empty() }

  runs.min_by(run => max(run.low, -run.high))
}

pub spec fn is_within(part: Bounds, runs: [Bounds]) -> Bool {
  any run in runs { run.low <= part.low and part.high <= run.high }
}

// The shifts with which all of these pieces would pass.
pub fn common(searches: [Search]) -> List<Bounds> {
  claim every run in result {
    every found in searches { is_within(run, found.passing) }
  }

  first = searches.first() else return []
  var runs = copy first.passing
  for other in searches[1..] { runs = overlap(runs, other.passing) }
  runs
}

fn overlap(these: [Bounds], those: [Bounds]) -> List<Bounds> {
  claim every run in result { is_within(run, these) and is_within(run, those) }

  var both = List<Bounds>(), i = 0, j = 0
  while i < these.size and j < those.size {
    (this, that) = (these[i], those[j])
    shared = Bounds { low: max(this.low, that.low), high: min(this.high, that.high) }
    if shared.low <= shared.high { both.push(shared) }
    if this.high < that.high { i += 1 } else { j += 1 }
  }

  both
}
