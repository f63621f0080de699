part of sweep

spec fn contains(outer: Window, inner: Window) -> Bool {
  outer.from <= inner.from and inner.to <= outer.to
}

// Whatever the figures say of a statistic, this window's own readings show too.
spec fn encloses(
  figures: Survey,
  spectrum: Spectrum,
  window: Window,
  allowed: Tolerances,
  statistic: Statistic,
) -> Bool {
  opaque

  is_whole = is_fully_measured(spectrum, window, allowed)
  figure = figures.bounds(statistic)
  (if figures.flaw is none { is_whole })
    and (if is_whole or figure.low > 0 {
      is_at_least(spectrum, window, allowed, statistic, figure.low)
    })
    and if is_whole or figure.high < full_reflection {
      is_at_most(spectrum, window, allowed, statistic, figure.high)
    }
}

// A window that's as wide as any gap can't fall between two readings.
proof fn has_a_reading(
  spectrum: Spectrum,
  outer: Window,
  window: Window,
  allowed: Tolerances,
  at: Int,
) {
  require is_fully_measured(spectrum, outer, allowed), contains(outer, window)
  require allowed.max_gap <= window.to - window.from
  require 0 <= at < spectrum.values.size, spectrum.wavelengths[at] >= window.from
  decreases at
  claim any i in 0..spectrum.values.size { is_inside(spectrum, window, i) }

  if at > 0 and spectrum.wavelengths[at - 1] >= window.from {
    has_a_reading(spectrum, outer, window, allowed, at - 1)
  }
}

proof fn reading_is_on_a_line(spectrum: Spectrum, window: Window, allowed: Tolerances, i: Int) {
  require is_fully_measured(spectrum, window, allowed), is_inside(spectrum, window, i)
  claim is_on_a_line(spectrum, window, spectrum.values[i])

  j = if spectrum.wavelengths[i] > window.from { i } else { i + 1 }
  line = curve.line(spectrum, j)
  lines.ends_are_exact(line)
}

spec fn is_on_a_line(spectrum: Spectrum, window: Window, value: Int) -> Bool {
  any j in 1..spectrum.values.size {
    crosses(spectrum, window, j)
      and curve.line(spectrum, j).bottom(window) <= value <= curve.line(spectrum, j).top(window)
  }
}

proof fn part_stays_within(spectrum: Spectrum, outer: Window, window: Window, values: Bounds) {
  require curve.stays_within(spectrum, outer, values.low, values.high), contains(outer, window)
  claim curve.stays_within(spectrum, window, values.low, values.high)

  prove every i in 1..spectrum.values.size {
    line = curve.line(spectrum, i)
    line.bottom(outer) <= line.bottom(window) and line.top(window) <= line.top(outer)
  } by {
    line = curve.line(spectrum, i)
    (from, to) = (line.nearest(outer.from), line.nearest(outer.to))
    lines.stays_between(line, from, line.nearest(window.from), to)
    lines.stays_between(line, from, line.nearest(window.to), to)
  }
}

proof fn curve_is_possible(spectrum: Spectrum, window: Window, allowed: Tolerances) {
  require is_fully_measured(spectrum, window, allowed)
  claim curve.stays_within(
    spectrum,
    window,
    -allowed.uncertainty,
    full_reflection + allowed.uncertainty,
  )

  prove every i in 1..spectrum.values.size {
    line = curve.line(spectrum, i)
    min(line.y0, line.y1) <= line.bottom(window) and line.top(window) <= max(line.y0, line.y1)
  } by {
    line = curve.line(spectrum, i)
    lines.height_is_between(line, line.nearest(window.from))
  }
}

// What follows from knowing only where the curve stays.
proof fn span_bounds_figures(
  spectrum: Spectrum,
  window: Window,
  allowed: Tolerances,
  values: Bounds,
) {
  require is_fully_measured(spectrum, window, allowed)
  require curve.stays_within(spectrum, window, values.low, values.high)
  claim every statistic in [Statistic.average, :peak, :dip] {
    is_at_least(spectrum, window, allowed, statistic, values.low)
      and is_at_most(spectrum, window, allowed, statistic, values.high)
  }

  claim is_at_least(spectrum, window, allowed, :ripple, 0)
  claim is_at_most(spectrum, window, allowed, :ripple, values.high - values.low)

  survey.area_is_between(spectrum, window, values.low, values.high, spectrum.values.size)
  prove every i, value in spectrum.values {
    if is_inside(spectrum, window, i) { values.low <= value <= values.high }
  } by {
    reading_is_on_a_line(spectrum, window, allowed, i)
  }
}

proof fn area_grows(spectrum: Spectrum, window: Window, inner: Window, values: Bounds, end: Int) {
  require 1 <= end <= spectrum.values.size, spectrum.wavelengths[0] <= window.from
  require curve.stays_within(spectrum, window, values.low, values.high), contains(window, inner)
  decreases end

  spec width = survey.width_to(spectrum, window, end)
  spec extra = width - survey.width_to(spectrum, inner, end)
  spec whole = curve.area(spectrum, window, end)
  spec middle = curve.area(spectrum, inner, end)
  claim whole.low >= middle.low + 2 * values.low * extra - 2 * width
  claim whole.high <= middle.high + 2 * values.high * extra + 2 * width

  if end > 1 {
    line = curve.line(spectrum, end - 1)
    area_grows(spectrum, window, inner, values, end - 1)
    lines.area_grows(line, window, inner, values.low, values.high)
    prove width
      == survey.width_to(spectrum, window, end - 1)
        + line.nearest(window.to)
        - line.nearest(window.from)
    prove width - extra
      == survey.width_to(spectrum, inner, end - 1)
        + line.nearest(inner.to)
        - line.nearest(inner.from)
  }
}

spec fn is_widened(average: Bounds, inner: Bounds, values: Bounds, extra: Int, width: Int) -> Bool {
  opaque

  (average.low + 1) * width <= inner.low * (width - extra) + values.low * extra
    and (average.high - 1) * width >= inner.high * (width - extra) + values.high * extra
}

proof fn average_is_enclosed(
  spectrum: Spectrum,
  window: Window,
  inner: Window,
  inner_average: Bounds,
  values: Bounds,
  average: Bounds,
) {
  spec width = window.to - window.from

  require spectrum.values.size > 0, spectrum.wavelengths[0] <= window.from
  require spectrum.wavelengths[spectrum.values.size - 1] >= window.to
  require curve.stays_within(spectrum, window, values.low, values.high), contains(window, inner)
  require survey.is_average(inner_average, spectrum, inner)
  require is_widened(average, inner_average, values, width - (inner.to - inner.from), width)

  spec area = curve.area(spectrum, window, spectrum.values.size)
  claim average.low * 2 * width <= area.low and area.high <= average.high * 2 * width

  area_grows(spectrum, window, inner, values, spectrum.values.size)
  prove survey.width_to(spectrum, window, spectrum.values.size) == width
  prove survey.width_to(spectrum, inner, spectrum.values.size) == inner.to - inner.from
}

// What `measure` has worked out by its end.
spec data Workings {
  inner_window: Window,  // or any other, if the windows share no reading
  inner: Survey,
  outer_window: Window,
  outer_tolerances: Tolerances,
  outer: Survey,
  values: Bounds,
}

spec fn Workings.surround(self, spectrum: Spectrum, window: Window, allowed: Tolerances) -> Bool {
  contains(@outer_window, window)
    and survey.is_survey_of(@outer, spectrum, @outer_window, @outer_tolerances)
    and @outer_tolerances.uncertainty == allowed.uncertainty
    and @outer_tolerances.max_gap <= allowed.max_gap
    and (if @inner.flaw == :no_readings {
      @outer_tolerances.max_gap <= window.to - window.from
    } else {
      contains(window, @inner_window)
        and survey.is_survey_of(@inner, spectrum, @inner_window, allowed)
    })
    and if @outer.flaw is none {
      @values.low == @outer.dip.low and @values.high == @outer.peak.high
    } else {
      @values.low == -allowed.uncertainty and @values.high == full_reflection + allowed.uncertainty
    }
}

spec fn Workings.give(self, swept: Sweep, width: Int) -> Bool {
  figures = swept.figures
  has_shared_reading = @inner.flaw != :no_readings
  is_narrowed = has_shared_reading and not is_spoiled(@inner) and not is_spoiled(@outer)
  extra = width - (@inner_window.to - @inner_window.from)
  figures.flaw == @outer.flaw
    and figures.peak.high == @values.high
    and figures.dip.low == @values.low
    and figures.ripple.high == @values.high - @values.low
    and figures.peak.low == (if is_narrowed { @inner.peak.low } else { @values.low })
    and figures.dip.high == (if is_narrowed { @inner.dip.high } else { @values.high })
    and figures.ripple.low == (if is_narrowed { @inner.ripple.low } else { 0 })
    and (if is_narrowed and @outer.flaw is none {
      is_widened(figures.average, @inner.average, @values, extra, width)
    } else {
      figures.average == @values
    })
    and swept.is_always_flawed
      == (@outer.flaw == :no_readings or (has_shared_reading and @inner.flaw is not none))
}

proof fn flaws_carry_over(work: Workings, spectrum: Spectrum, window: Window, allowed: Tolerances) {
  require work.surround(spectrum, window, allowed)

  spec is_whole = is_fully_measured(spectrum, window, allowed)
  claim if work.outer.flaw is none { is_whole }
  claim if is_whole {
    work.outer.flaw != :no_readings and work.inner.flaw is none | some(:no_readings)
  }

  claim if is_whole {
    curve.stays_within(spectrum, window, work.values.low, work.values.high)
  }

  claim if work.inner.flaw != :no_readings and not is_spoiled(work.outer) {
    curve.is_usable(spectrum, window, allowed.uncertainty)
  }

  if work.outer.flaw is none {
    if work.inner.flaw == :no_readings {
      has_a_reading(
        spectrum,
        work.outer_window,
        window,
        work.outer_tolerances,
        spectrum.values.size - 1,
      )
    }

    part_stays_within(spectrum, work.outer_window, window, work.values)
  } else if is_whole {
    curve_is_possible(spectrum, window, allowed)
  }
}

proof fn figures_enclose(
  work: Workings,
  swept: Sweep,
  spectrum: Spectrum,
  window: Window,
  allowed: Tolerances,
  statistic: Statistic,
) {
  require work.surround(spectrum, window, allowed), work.give(swept, window.to - window.from)
  claim encloses(swept.figures, spectrum, window, allowed, statistic) by { cases statistic }

  flaws_carry_over(work, spectrum, window, allowed)
  if is_fully_measured(spectrum, window, allowed) {
    span_bounds_figures(spectrum, window, allowed, work.values)
  }

  if work.outer.flaw is none and work.inner.flaw is none {
    average = swept.figures.average
    average_is_enclosed(
      spectrum, window, work.inner_window, work.inner.average, work.values, average,
    )
  }
}

// The readings never show two things that contradict each other.
proof fn bounds_agree(
  spectrum: Spectrum,
  window: Window,
  allowed: Tolerances,
  statistic: Statistic,
  low: Int,
  high: Int,
) {
  require is_fully_measured(spectrum, window, allowed)
  require is_at_least(spectrum, window, allowed, statistic, low)
  require is_at_most(spectrum, window, allowed, statistic, high)
  claim low <= high

  if statistic is :average {
    error = allowed.uncertainty
    curve_is_possible(spectrum, window, allowed)
    survey.area_is_between(spectrum, window, -error, full_reflection + error, spectrum.values.size)
  } else {
    prove every i, value in spectrum.values {
      if is_inside(spectrum, window, i) { is_on_a_line(spectrum, window, value) }
    } by {
      reading_is_on_a_line(spectrum, window, allowed, i)
    }
  }
}

spec fn Sweep.is_right_about(
  self,
  spectrum: Spectrum,
  window: Window,
  limit: Limit,
  allowed: Tolerances,
) -> Bool {
  slack = verdict.slack_of(@figures, limit, allowed.uncertainty)
  is_met = verdict.meets(spectrum, window, limit, allowed)
  (if @figures.flaw is none and slack.at_worst >= 0 { is_met })
    and (if slack.at_best < 0 { verdict.misses(spectrum, window, limit, allowed) })
    and if @is_always_flawed or slack.at_best < 2 * verdict.error_of(limit, allowed) { not is_met }
}

proof fn sweep_is_right(
  work: Workings,
  swept: Sweep,
  spectrum: Spectrum,
  window: Window,
  limit: Limit,
  allowed: Tolerances,
) {
  require work.surround(spectrum, window, allowed), work.give(swept, window.to - window.from)
  claim swept.is_right_about(spectrum, window, limit, allowed)

  (statistic, error) = (limit.statistic, verdict.error_of(limit, allowed))
  figure = swept.figures.bounds(statistic)
  is_met = verdict.meets(spectrum, window, limit, allowed)
  flaws_carry_over(work, spectrum, window, allowed)
  figures_enclose(work, swept, spectrum, window, allowed, statistic)
  if limit.direction is :at_most {
    if is_met {
      bounds_agree(spectrum, window, allowed, statistic, figure.low, limit.value - error)
    }
  } else {
    if is_met {
      bounds_agree(spectrum, window, allowed, statistic, limit.value + error, figure.high)
    }
  }
}
