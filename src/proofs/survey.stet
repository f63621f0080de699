part of survey

// Lines that miss the window add nothing to its area.
proof fn area_outside(spectrum: Spectrum, window: Window, first: Int, end: Int) {
  require 0 <= first < end <= spectrum.values.size
  require spectrum.wavelengths[end - 1] <= window.from
    or every i in first..end { window.to <= spectrum.wavelengths[i] }
  decreases end
  claim curve.area(spectrum, window, end) == curve.area(spectrum, window, first + 1)

  if end > first + 1 {
    area_outside(spectrum, window, first, end - 1)
    lines.area_outside(curve.line(spectrum, end - 1), window)
  }
}

// Lines that are wholly inside it add what a scan finds.
proof fn area_inside(spectrum: Spectrum, window: Window, first: Int, end: Int) {
  require 0 <= first < end <= spectrum.values.size
  require every i in first..end { is_inside(spectrum, window, i) }
  decreases end

  spec scanned = scan.area_to(spectrum.wavelengths, spectrum.values, end)
    - scan.area_to(spectrum.wavelengths, spectrum.values, first + 1)
  spec earlier = curve.area(spectrum, window, first + 1)
  claim curve.area(spectrum, window, end).low == earlier.low + scanned
  claim curve.area(spectrum, window, end).high == earlier.high + scanned

  if end > first + 1 {
    line = curve.line(spectrum, end - 1)
    area_inside(spectrum, window, first, end - 1)
    prove is_inside(spectrum, window, end - 1) and is_inside(spectrum, window, end - 2)
    lines.ends_are_exact(line)
    lines.area_between(line, window, line.x0, line.x1)
  }
}
