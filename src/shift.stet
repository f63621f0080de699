// Whether a failure is only a matter of the right curve in the wrong place, as when the layers came
// out a little too thick or too thin. A positive shift moves the curve to longer wavelengths.
import ./order { Order }
import ./spectrum { Spectrum }
import ./survey { Bounds }
import ./units { Percentage, Wavelength }
import ./verdict

pub const step = 100  // 0.1 nm

pub data Search {
  passing: List<Int>,   // the shifts with which the piece would pass, in rising order
  has_undecided: Bool,  // whether any shift would need another measurement
}

// Tries every step, since a curve with ripples can pass at one shift and fail on both sides of it.
pub fn search(
  spectrum: Spectrum,
  order: Order,
  uncertainty: Percentage,
  max_shift: Wavelength,
) -> Search {
  claim every shift in result.passing {
    -max_shift <= shift <= max_shift
      and verdict.judge(spectrum, order, uncertainty, shift) is :passing
  }

  steps = Int(max_shift) / step
  var passing = List<Int>(), has_undecided = false
  for index in -steps..steps + 1 {
    match verdict.judge(spectrum, order, uncertainty, index * step) {
      :passing => passing.push(index * step)
      :remeasure => has_undecided = true
      :failing => {}
    }
  }

  Search { passing, has_undecided }
}

// The unbroken run of shifts that has the smallest one. A tie goes to shorter wavelengths.
pub fn nearest_run(shifts: [Int]) -> Bounds? {
  nearest = try shifts.find_min_by(shift => shift.abs())
  var first = nearest, last = nearest
  while first > 0 and shifts[first - 1] == shifts[first] - step { first -= 1 }
  while last + 1 < shifts.size and shifts[last + 1] == shifts[last] + step { last += 1 }
  Bounds { low: shifts[first], high: shifts[last] }
}

// The shifts with which all of these pieces would pass.
pub fn common(searches: [Search]) -> List<Int> {
  first = searches.first() else return []
  var shifts = copy first.passing
  for other in searches[1..] {
    allowed = Set.of(other.passing)
    shifts.retain(shift => allowed.has(shift))
  }

  shifts
}
