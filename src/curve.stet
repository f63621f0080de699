// What a spectrum's readings show about a window, in the terms of README.md. The claims on surveys,
// verdicts and shifts are stated with these. None of it is built, and it calls nothing that is.
//
// The curve is the straight lines that join the readings. Line i ends at reading i.
import ./order { Statistic }
import ./spectrum { Spectrum }
import ./survey { Tolerances, Window }

pub spec fn is_inside(spectrum: Spectrum, window: Window, i: Int) -> Bool {
  0 <= i < spectrum.wavelengths.size and window.from <= spectrum.wavelengths[i] <= window.to
}

// More than a point of line i is in the window.
pub spec fn crosses(spectrum: Spectrum, window: Window, i: Int) -> Bool {
  1 <= i < spectrum.wavelengths.size
    and spectrum.wavelengths[i] > window.from
    and spectrum.wavelengths[i - 1] < window.to
}

pub spec fn is_possible(value: Int, uncertainty: Int) -> Bool {
  -uncertainty <= value <= 100_000_000 + uncertainty
}

// The window has a reading, and no impossible one.
pub spec fn is_usable(spectrum: Spectrum, window: Window, uncertainty: Int) -> Bool {
  (any i in 0..spectrum.values.size { is_inside(spectrum, window, i) })
    and every i, value in spectrum.values {
      if is_inside(spectrum, window, i) { is_possible(value, uncertainty) }
    }
}

// The readings reach both edges too, and each line in the window is short and has possible ends.
pub spec fn is_fully_measured(spectrum: Spectrum, window: Window, allowed: Tolerances) -> Bool {
  (wavelengths, values) = (spectrum.wavelengths, spectrum.values)
  is_usable(spectrum, window, allowed.uncertainty)
    and wavelengths[0] <= window.from
    and wavelengths[wavelengths.size - 1] >= window.to
    and every i in 1..wavelengths.size {
      if crosses(spectrum, window, i) {
        wavelengths[i] - wavelengths[i - 1] <= allowed.max_gap
          and is_possible(values[i - 1], allowed.uncertainty)
          and is_possible(values[i], allowed.uncertainty)
      }
    }
}

// Whatever their values, the window has a reading, they reach both edges, and no gap is too wide.
pub spec fn is_spanned(spectrum: Spectrum, window: Window, max_gap: Int) -> Bool {
  wavelengths = spectrum.wavelengths
  (any i in 0..wavelengths.size { is_inside(spectrum, window, i) })
    and wavelengths[0] <= window.from
    and wavelengths[wavelengths.size - 1] >= window.to
    and every i in 1..wavelengths.size {
      if crosses(spectrum, window, i) { wavelengths[i] - wavelengths[i - 1] <= max_gap }
    }
}

pub spec data Line { x0: Int, y0: Int, x1: Int, y1: Int }

pub spec fn line(spectrum: Spectrum, i: Int) -> Line {
  require 1 <= i < spectrum.values.size

  (wavelengths, values) = (spectrum.wavelengths, spectrum.values)
  Line { x0: wavelengths[i - 1], y0: values[i - 1], x1: wavelengths[i], y1: values[i] }
}

// The line's height at x, times its width, which makes that whole.
pub spec fn Line.scaled(self, x: Int) -> Int { @y0 * (@x1 - x) + @y1 * (x - @x0) }

// Its height at x, rounded down.
pub spec fn Line.down(self, x: Int) -> Int {
  opaque

  if @x0 < @x1 { @scaled(x).floor_div(@x1 - @x0) } else { @y0 }
}

// Its height at x, rounded up.
pub spec fn Line.up(self, x: Int) -> Int {
  opaque

  if @x0 < @x1 { @scaled(x).ceil_div(@x1 - @x0) } else { @y0 }
}

// The line's wavelength that's nearest to x.
pub spec fn Line.nearest(self, x: Int) -> Int { max(@x0, min(x, @x1)) }

// Twice an area, with heights rounded down and with them rounded up.
pub spec data Area { low: Int, high: Int }

// Under the part of the line that's in the window.
pub spec fn Line.area(self, window: Window) -> Area {
  opaque

  (from, to) = (@nearest(window.from), @nearest(window.to))
  Area { low: (to - from) * (@down(from) + @down(to)), high: (to - from) * (@up(from) + @up(to)) }
}

// Under the lines that join the first `end` readings. Each line counts by its width in the window.
pub spec fn area(spectrum: Spectrum, window: Window, end: Int) -> Area {
  require end <= spectrum.values.size

  if end <= 1 { return Area { low: 0, high: 0 } }
  earlier = area(spectrum, window, end - 1)
  strip = line(spectrum, end - 1).area(window)
  Area { low: earlier.low + strip.low, high: earlier.high + strip.high }
}

// The lowest that a line gets in the window.
pub spec fn Line.bottom(self, window: Window) -> Int {
  min(@down(@nearest(window.from)), @down(@nearest(window.to)))
}

// The highest that a line gets in the window.
pub spec fn Line.top(self, window: Window) -> Int {
  max(@up(@nearest(window.from)), @up(@nearest(window.to)))
}

// In the window, the curve goes no lower than `bottom` and no higher than `top`.
pub spec fn stays_within(spectrum: Spectrum, window: Window, bottom: Int, top: Int) -> Bool {
  every i in 1..spectrum.values.size {
    if crosses(spectrum, window, i) {
      bottom <= line(spectrum, i).bottom(window) and line(spectrum, i).top(window) <= top
    }
  }
}

// The readings show that the figure is no more than `bound`, leaving aside their uncertainty. Part
// of a band can only show that of its dip.
pub spec fn is_at_most(
  spectrum: Spectrum,
  window: Window,
  allowed: Tolerances,
  statistic: Statistic,
  bound: Int,
) -> Bool {
  size = spectrum.values.size
  is_whole = is_fully_measured(spectrum, window, allowed)
  match statistic {
    :average =>
      is_whole and area(spectrum, window, size).high <= bound * 2 * (window.to - window.from)
    :peak => is_whole and every i in 1..size {
      if crosses(spectrum, window, i) { line(spectrum, i).top(window) <= bound }
    }
    :dip => is_usable(spectrum, window, allowed.uncertainty) and any i in 0..size {
      is_inside(spectrum, window, i) and spectrum.values[i] <= bound
    }
    :ripple => is_whole and every i in 1..size {
      every j in 1..size {
        if crosses(spectrum, window, i) and crosses(spectrum, window, j) {
          line(spectrum, i).top(window) - line(spectrum, j).bottom(window) <= bound
        }
      }
    }
  }
}

// The readings show that the figure is no less than `bound`, leaving aside their uncertainty. Part
// of a band can only show that of its peak or its ripple.
pub spec fn is_at_least(
  spectrum: Spectrum,
  window: Window,
  allowed: Tolerances,
  statistic: Statistic,
  bound: Int,
) -> Bool {
  size = spectrum.values.size
  is_whole = is_fully_measured(spectrum, window, allowed)
  match statistic {
    :average =>
      is_whole and area(spectrum, window, size).low >= bound * 2 * (window.to - window.from)
    :peak => is_usable(spectrum, window, allowed.uncertainty) and any i in 0..size {
      is_inside(spectrum, window, i) and spectrum.values[i] >= bound
    }
    :dip => is_whole and every i in 1..size {
      if crosses(spectrum, window, i) { line(spectrum, i).bottom(window) >= bound }
    }
    :ripple => is_usable(spectrum, window, allowed.uncertainty) and any i in 0..size {
      any j in 0..size {
        is_inside(spectrum, window, i)
          and is_inside(spectrum, window, j)
          and spectrum.values[i] - spectrum.values[j] >= bound
      }
    }
  }
}
