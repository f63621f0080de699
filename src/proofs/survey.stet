part of survey

// Lines that miss the window add nothing to its area.
proof fn area_outside(spectrum: Spectrum, window: Window, first: Int, end: Int) {
  require 0 <= first < end <= spectrum.values.size
  require spectrum.wavelengths[end - 1] <= window.from
    or every i in first..end { window.to <= spectrum.wavelengths[i] }
  decreases end
  claim curve.area(spectrum, window, end) == curve.area(spectrum, window, first + 1)

  if end > first + 1 {
    area_outside(spectrum, window, first, end - 1)
    lines.area_outside(curve.line(spectrum, end - 1), window)
  }
}

// Lines that are wholly inside it add what a scan finds.
proof fn area_inside(spectrum: Spectrum, window: Window, first: Int, end: Int) {
  require 0 <= first < end <= spectrum.values.size
  require every i in first..end { is_inside(spectrum, window, i) }
  decreases end

  spec scanned = scan.area_to(spectrum.wavelengths, spectrum.values, end)
    - scan.area_to(spectrum.wavelengths, spectrum.values, first + 1)
  spec earlier = curve.area(spectrum, window, first + 1)
  claim curve.area(spectrum, window, end).low == earlier.low + scanned
  claim curve.area(spectrum, window, end).high == earlier.high + scanned

  if end > first + 1 {
    line = curve.line(spectrum, end - 1)
    area_inside(spectrum, window, first, end - 1)
    lines.area_inside(line, window)
  }
}

// The curve's extremes are at readings, or at the window's edges.
proof fn span_is_at_corners(
  spectrum: Spectrum,
  window: Window,
  before: Int,
  after: Int,
  inside: Summary,
  left: Bounds,
  right: Bounds,
) {
  require 0 <= before < after < spectrum.values.size
  require every i, wavelength in spectrum.wavelengths {
    (i <= before) == (wavelength <= window.from) and (i >= after) == (wavelength >= window.to)
  }

  require are_extremes(spectrum, window, inside.lowest, inside.highest)
  require is_height(left, curve.line(spectrum, before + 1), window.from)
  require is_height(right, curve.line(spectrum, after), window.to)

  spec bottom = min(Int(inside.lowest), min(left.low, right.low))
  spec top = max(Int(inside.highest), max(left.high, right.high))
  claim is_span(spectrum, window, bottom, top)

  prove every i in before + 1..after + 1 {
    line = curve.line(spectrum, i)
    crosses(spectrum, window, i)
      and line.top(window) == max(
        if i == before + 1 { left.high } else { line.y0 },
        if i == after { right.high } else { line.y1 },
      )
      and line.bottom(window) == min(
        if i == before + 1 { left.low } else { line.y0 },
        if i == after { right.low } else { line.y1 },
      )
  } by {
    lines.ends_are_exact(curve.line(spectrum, i))
  }

  prove curve.stays_within(spectrum, window, bottom, top)
  prove every i, value in spectrum.values {
    if is_inside(spectrum, window, i) {
      any j in 1..spectrum.values.size {
        crosses(spectrum, window, j)
          and curve.line(spectrum, j).bottom(window) <= value <= curve.line(spectrum, j).top(window)
      }
    }
  } by {
    j = max(i, before + 1)
    lines.ends_are_exact(curve.line(spectrum, j))
  }
}

pub proof fn average_is_tight(average: Bounds, spectrum: Spectrum, window: Window, bound: Int) {
  require is_average(average, spectrum, window)

  spec area = curve.area(spectrum, window, spectrum.values.size)
  claim (average.high <= bound) == (area.high <= bound * 2 * (window.to - window.from))
  claim (average.low >= bound) == (area.low >= bound * 2 * (window.to - window.from))

  quotient_is_tight(area.low, 2 * (window.to - window.from), bound)
  quotient_is_tight(area.high, 2 * (window.to - window.from), bound)
}

proof fn quotient_is_tight(n: Int, divisor: Int, bound: Int) {
  require divisor > 0
  claim (n.ceil_div(divisor) <= bound) == (n <= bound * divisor)
  claim (n.floor_div(divisor) >= bound) == (n >= bound * divisor)
}

// A figure's range is on one side of `bound` just when the readings show that it is. Where there's
// a flaw, an end that they leave open is at 0% or 100%.
pub proof fn figures_are_tight(
  found: Survey,
  spectrum: Spectrum,
  window: Window,
  allowed: Tolerances,
  statistic: Statistic,
  bound: Int,
) {
  require is_survey_of(found, spectrum, window, allowed)

  spec figure = found.bounds(statistic)
  claim if found.flaw is none or bound < full_reflection {
    (figure.high <= bound) == curve.is_at_most(spectrum, window, allowed, statistic, bound)
  }

  claim if found.flaw is none or bound > 0 {
    (figure.low >= bound) == curve.is_at_least(spectrum, window, allowed, statistic, bound)
  }

  if found.flaw is none { average_is_tight(found.average, spectrum, window, bound) }
}

// How much of the window lies among the first `end` readings.
pub spec fn width_to(spectrum: Spectrum, window: Window, end: Int) -> Int {
  require 1 <= end <= spectrum.values.size

  max(window.from, min(Int(spectrum.wavelengths[end - 1]), window.to)) - window.from
}

pub proof fn area_is_between(spectrum: Spectrum, window: Window, bottom: Int, top: Int, end: Int) {
  require 1 <= end <= spectrum.values.size, spectrum.wavelengths[0] <= window.from
  require curve.stays_within(spectrum, window, bottom, top)
  decreases end

  spec area = curve.area(spectrum, window, end)
  spec width = width_to(spectrum, window, end)
  claim 2 * bottom * width <= area.low <= area.high <= 2 * top * width

  if end > 1 {
    line = curve.line(spectrum, end - 1)
    area_is_between(spectrum, window, bottom, top, end - 1)
    lines.area_is_between(line, window, bottom, top)
  }
}

// An average is never below the curve's lowest point in the band, or above its highest.
pub proof fn average_is_between(
  found: Survey,
  spectrum: Spectrum,
  window: Window,
  allowed: Tolerances,
) {
  require is_survey_of(found, spectrum, window, allowed)
  claim found.dip.low <= found.average.low <= found.average.high <= found.peak.high

  if found.flaw is none {
    area_is_between(spectrum, window, found.dip.low, found.peak.high, spectrum.values.size)
    prove width_to(spectrum, window, spectrum.values.size) == window.to - window.from
    average_is_tight(found.average, spectrum, window, found.average.low - 1)
  }
}

proof fn crowding_adds_no_area(
  crowded: Spectrum,
  sparse: Spectrum,
  at: Int,
  window: Window,
  end: Int,
) {
  require adds_reading(crowded, sparse, at), 1 <= end <= sparse.values.size
  require is_inside(sparse, window, at - 1), is_inside(sparse, window, at)
  decreases end
  claim curve.area(sparse, window, end) == curve.area(crowded, window, end + Int(end > at))

  if end > 1 {
    crowding_adds_no_area(crowded, sparse, at, window, end - 1)
    if end == at + 1 {
      lines.areas_add(
        curve.line(crowded, at),
        curve.line(crowded, end),
        curve.line(sparse, at),
        window,
      )
    }
  }
}
