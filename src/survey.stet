// What one spectrum shows about one band, before any limit is applied.
part proofs/survey

import ./curve { crosses, is_inside }
import ./order { Statistic }
import ./proofs/lines
import ./scan { Summary }
import ./spectrum { Spectrum }
import ./units { Reflectance, Wavelength, full_reflection }

// A band's wavelengths, including both ends. A shift can move them below zero.
pub data Window { from: Int, to: Int } where from < to

pub data Tolerances {
  max_gap: Wavelength,
  uncertainty: Size,  // how far any reading may be from the truth, in either direction
}

// Why a band doesn't count as fully measured.
pub type Flaw =
  | no_readings
  | starts_at(Wavelength)
  | stops_at(Wavelength)
  | gap(width: Int)
  | impossible(Reflectance)

pub fn lacks_readings(flaw: Flaw?) -> Bool {
  flaw is some(:no_readings | :starts_at(_) | :stops_at(_) | :gap(_))
}

pub data Bounds { low: Int, high: Int }

// Each figure is a range, since the readings leave some things open: the parts of the band that
// they miss, and its edges when those fall between two of them. The uncertainty isn't included.
pub data Survey { flaw: Flaw?, average: Bounds, peak: Bounds, dip: Bounds, ripple: Bounds }

pub fn Survey.bounds(self, statistic: Statistic) -> Bounds {
  match statistic {
    :average => @average
    :peak => @peak
    :dip => @dip
    :ripple => @ripple
  }
}

pub data Reading { wavelength: Wavelength, value: Reflectance }
pub data Extremes { lowest: Reading, highest: Reading }

// It's one of the window's readings, and none at a shorter wavelength has the same value.
spec fn is_first_with_value(spectrum: Spectrum, window: Window, reading: Reading) -> Bool {
  any at in 0..spectrum.values.size {
    is_inside(spectrum, window, at)
      and spectrum.wavelengths[at] == reading.wavelength
      and spectrum.values[at] == reading.value
      and every i in 0..at {
        not is_inside(spectrum, window, i) or spectrum.values[i] != reading.value
      }
  }
}

// These are the lowest and highest readings in the window, or none if it has none. A tie goes to
// the shortest wavelength.
pub spec fn matches_scan(found: Extremes?, spectrum: Spectrum, window: Window) -> Bool {
  (every i, value in spectrum.values {
    if is_inside(spectrum, window, i) {
      found is some(both) and both.lowest.value <= value <= both.highest.value
    }
  })
    and if found is some(both) {
      is_first_with_value(spectrum, window, both.lowest)
        and is_first_with_value(spectrum, window, both.highest)
    }
}

pub fn extremes(spectrum: Spectrum, window: Window) -> Extremes? {
  claim matches_scan(result, spectrum, window)

  (first, end) = indexes_inside(spectrum.wavelengths, window)
  if first >= end { return none }

  wavelengths = spectrum.wavelengths[first..end]
  values = spectrum.values[first..end]
  summary = spectrum.summarize(first, end)
  Extremes {
    lowest: first_reading(wavelengths, values, summary.lowest),
    highest: first_reading(wavelengths, values, summary.highest),
  }
}

fn first_reading(wavelengths: [Wavelength], values: [Reflectance], value: Reflectance) -> Reading {
  at = scan.find_first(values, value) else panic("the value came from these readings")
  Reading { wavelength: wavelengths[at], value }
}

fn indexes_inside(wavelengths: [Wavelength], window: Window) -> (Int, Int) {
  proved require every i in 1..wavelengths.size { wavelengths[i - 1] < wavelengths[i] }
  claim 0 <= result.0 <= wavelengths.size and 0 <= result.1 <= wavelengths.size
  claim every i, wavelength in wavelengths { (i < result.0) == (wavelength < window.from) }
  claim every i, wavelength in wavelengths { (i < result.1) == (wavelength <= window.to) }

  first = wavelengths.partition_point(wavelength => wavelength < window.from)
  end = wavelengths.partition_point(wavelength => wavelength <= window.to)
  (first, end)
}

// The nearest readings that are at or beyond the window's edges, given the first and the last that
// are inside it. Where the scan stops short of an edge, that index is outside the list.
fn indexes_around(wavelengths: [Wavelength], window: Window, first: Int, last: Int) -> (Int, Int) {
  before = if wavelengths[first] == window.from { first } else { first - 1 }
  after = if wavelengths[last] == window.to { last } else { last + 1 }
  (before, after)
}

// The average is the area under the curve, divided by the window's width and rounded outward.
pub spec fn is_average(average: Bounds, spectrum: Spectrum, window: Window) -> Bool {
  area = curve.area(spectrum, window, spectrum.values.size)
  average.low == area.low.floor_div(2 * (window.to - window.from))
    and average.high == area.high.ceil_div(2 * (window.to - window.from))
}

// `crowded` has one more reading than `sparse`, at index `at`, on the line between its neighbors.
pub spec fn adds_reading(crowded: Spectrum, sparse: Spectrum, at: Int) -> Bool {
  1 <= at < sparse.values.size
    and crowded.values.size == sparse.values.size + 1
    and crowded.wavelengths.without(at) == sparse.wavelengths
    and crowded.values.without(at) == sparse.values
    and curve.line(sparse, at).scaled(crowded.wavelengths[at])
      == crowded.values[at] * (Int(sparse.wavelengths[at]) - sparse.wavelengths[at - 1])
}

// Reading the same curve once more, between two of a band's readings, leaves its average as it was.
pub proof fn crowding_adds_no_weight(
  crowded: Spectrum,
  sparse: Spectrum,
  at: Int,
  window: Window,
  average: Bounds,
) {
  require adds_reading(crowded, sparse, at)
  require is_inside(sparse, window, at - 1), is_inside(sparse, window, at)
  claim is_average(average, crowded, window) == is_average(average, sparse, window)

  crowding_adds_no_area(crowded, sparse, at, window, sparse.values.size)
}

// These are the lowest and the highest of the window's readings.
spec fn are_extremes(spectrum: Spectrum, window: Window, lowest: Int, highest: Int) -> Bool {
  values = spectrum.values
  (any i in 0..values.size { is_inside(spectrum, window, i) and values[i] == lowest })
    and (any i in 0..values.size { is_inside(spectrum, window, i) and values[i] == highest })
    and every i in 0..values.size {
      if is_inside(spectrum, window, i) { lowest <= values[i] <= highest }
    }
}

// These are the lowest and the highest that the curve gets in the window.
spec fn is_span(spectrum: Spectrum, window: Window, bottom: Int, top: Int) -> Bool {
  size = spectrum.values.size
  (any i in 1..size {
    crosses(spectrum, window, i) and curve.line(spectrum, i).top(window) == top
  })
    and (any i in 1..size {
      crosses(spectrum, window, i) and curve.line(spectrum, i).bottom(window) == bottom
    })
    and curve.stays_within(spectrum, window, bottom, top)
}

// What `measure` finds, figure by figure.
pub spec fn is_survey_of(
  found: Survey,
  spectrum: Spectrum,
  window: Window,
  allowed: Tolerances,
) -> Bool {
  is_usable = curve.is_usable(spectrum, window, allowed.uncertainty)
  (found.flaw is none) == curve.is_fully_measured(spectrum, window, allowed)
    and (found.flaw != :no_readings)
      == (any i in 0..spectrum.values.size { is_inside(spectrum, window, i) })
    and (is_usable or found.flaw is some(:no_readings | :impossible(_)))
    and (if is_usable {
      are_extremes(spectrum, window, found.dip.high, found.peak.low)
        and found.ripple.low == found.peak.low - found.dip.high
    } else {
      found.peak.low == 0 and found.dip.high == full_reflection and found.ripple.low == 0
    })
    and if found.flaw is none {
      is_average(found.average, spectrum, window)
        and is_span(spectrum, window, found.dip.low, found.peak.high)
        and found.ripple.high == found.peak.high - found.dip.low
        and found.dip.low <= found.dip.high <= found.peak.low <= found.peak.high
    } else {
      found.average == anything
        and found.dip.low == 0
        and found.peak.high == full_reflection
        and found.ripple.high == full_reflection
    }
}

pub fn measure(spectrum: Spectrum, window: Window, tolerances: Tolerances) -> Survey {
  claim is_survey_of(result, spectrum, window, tolerances)

  // This one is a stepping stone, for the proof that a skip which left out nothing isn't blamed.
  claim if lacks_readings(result.flaw) {
    not curve.is_spanned(spectrum, window, tolerances.max_gap)
  }

  wavelengths = spectrum.wavelengths
  (first, end) = indexes_inside(wavelengths, window)
  if first >= end { return unknown(:no_readings) }

  inside = spectrum.summarize(first, end)
  for value in [inside.lowest, inside.highest] {
    if is_impossible(value, tolerances) { return unknown(:impossible(value)) }
  }

  last = end - 1
  (before, after) = indexes_around(wavelengths, window, first, last)
  if before < 0 { return partial(inside, :starts_at(wavelengths[first])) }
  if after == wavelengths.size { return partial(inside, :stops_at(wavelengths[last])) }

  left = left_edge(spectrum, window, first, before)
  right = right_edge(spectrum, window, last, after)
  widest_gap = max(Int(inside.widest_gap), max(left.gap, right.gap))
  if widest_gap > tolerances.max_gap { return partial(inside, :gap(widest_gap)) }
  for value in [spectrum.values[before], spectrum.values[after]] {
    if is_impossible(value, tolerances) { return partial(inside, :impossible(value)) }
  }

  proof {
    area_inside(spectrum, window, first, end)
    lines.ends_are_exact(curve.line(spectrum, before + 1))
    lines.ends_are_exact(curve.line(spectrum, after))
    span_is_at_corners(spectrum, window, before, after, inside, left.value, right.value)
  }

  complete(inside, left, right, window)
}

// This goes by wavelengths alone, whereas in `measure` an impossible value hides any other flaw.
pub fn is_spanned(spectrum: Spectrum, window: Window, max_gap: Wavelength) -> Bool {
  claim result == curve.is_spanned(spectrum, window, max_gap)

  wavelengths = spectrum.wavelengths
  (first, end) = indexes_inside(wavelengths, window)
  if first >= end { return false }
  (before, after) = indexes_around(wavelengths, window, first, end - 1)
  if before < 0 or after == wavelengths.size { return false }
  spectrum.summarize(before, after + 1).widest_gap <= max_gap
}

// No surface reflects less than nothing, or more than everything. A dropout that's logged as -999
// mustn't pull an average under its limit, nor a spike scrap a good lens.
fn is_impossible(value: Reflectance, tolerances: Tolerances) -> Bool {
  value < -tolerances.uncertainty or value > full_reflection + tolerances.uncertainty
}

fn reading_at(spectrum: Spectrum, at: Int) -> Reading {
  Reading { wavelength: spectrum.wavelengths[at], value: spectrum.values[at] }
}

// The strip between an edge of the band and the nearest reading inside it. It may have no width.
data Edge {
  gap: Int,       // between the readings on either side
  value: Bounds,  // on the straight line between those, rounded down and up
  double_area: Bounds,
}

// `first` is the window's first reading, and `before` the last at or before its edge.
fn left_edge(spectrum: Spectrum, window: Window, first: Int, before: Int) -> Edge {
  proved require is_inside(spectrum, window, first), 0 <= before
  proved require if spectrum.wavelengths[first] == window.from {
    before == first
  } else {
    before == first - 1 and spectrum.wavelengths[before] < window.from
  }

  spec area = curve.area(spectrum, window, first + 1)
  claim result.double_area.low == area.low and result.double_area.high == area.high
  claim result.gap == spectrum.wavelengths[first] - spectrum.wavelengths[before]
  claim if before == first {
    result.value.low == spectrum.values[first] == result.value.high
  } else {
    is_height(result.value, curve.line(spectrum, first), window.from)
  }

  proof {
    area_outside(spectrum, window, 0, before + 1)
    if before < first {
      line = curve.line(spectrum, first)
      lines.ends_are_exact(line)
      lines.area_between(line, window, window.from, line.x1)
      lines.height_from(line, window.from, line.y1, (line.y0 - line.y1) * (line.x1 - window.from))
    }
  }

  edge_at(window.from, reading_at(spectrum, first), reading_at(spectrum, before))
}

// `last` is the window's last reading, and `after` the first at or after its edge.
fn right_edge(spectrum: Spectrum, window: Window, last: Int, after: Int) -> Edge {
  proved require is_inside(spectrum, window, last), after < spectrum.values.size
  proved require if spectrum.wavelengths[last] == window.to {
    after == last
  } else {
    after == last + 1
  }

  proved require every i in last + 1..spectrum.values.size { window.to < spectrum.wavelengths[i] }

  spec earlier = curve.area(spectrum, window, last + 1)
  spec whole = curve.area(spectrum, window, spectrum.values.size)
  claim earlier.low + result.double_area.low == whole.low
  claim earlier.high + result.double_area.high == whole.high
  claim result.gap == spectrum.wavelengths[after] - spectrum.wavelengths[last]
  claim if after == last {
    result.value.low == spectrum.values[last] == result.value.high
  } else {
    is_height(result.value, curve.line(spectrum, after), window.to)
  }

  proof {
    area_outside(spectrum, window, after, spectrum.values.size)
    if after > last {
      line = curve.line(spectrum, after)
      lines.ends_are_exact(line)
      lines.area_between(line, window, line.x0, window.to)
      lines.height_from(line, window.to, line.y0, (line.y1 - line.y0) * (window.to - line.x0))
    }
  }

  edge_at(window.to, reading_at(spectrum, last), reading_at(spectrum, after))
}

spec fn is_height(value: Bounds, line: curve.Line, x: Int) -> Bool {
  value.low == line.down(x) and value.high == line.up(x)
}

fn edge_at(wavelength: Int, inner: Reading, outer: Reading) -> Edge {
  gap = (Int(outer.wavelength) - inner.wavelength).abs()
  width = (wavelength - inner.wavelength).abs()
  rise = if gap == 0 {
    Bounds { low: 0, high: 0 }
  } else {
    scaled_rise = (Int(outer.value) - inner.value) * width
    Bounds { low: scaled_rise.floor_div(gap), high: scaled_rise.ceil_div(gap) }
  }

  value = Bounds { low: inner.value + rise.low, high: inner.value + rise.high }
  double_area = Bounds {
    low: width * (inner.value + value.low),
    high: width * (inner.value + value.high),
  }

  Edge { gap, value, double_area }
}

fn complete(inside: Summary, left: Edge, right: Edge, window: Window) -> Survey {
  double_width = 2 * (window.to - window.from)
  least_area = left.double_area.low + inside.double_area + right.double_area.low
  most_area = left.double_area.high + inside.double_area + right.double_area.high
  top = max(Int(inside.highest), max(left.value.high, right.value.high))
  bottom = min(Int(inside.lowest), min(left.value.low, right.value.low))
  Survey {
    flaw: none,
    average: Bounds {
      low: least_area.floor_div(double_width),
      high: most_area.ceil_div(double_width),
    },
    peak: Bounds { low: inside.highest, high: top },
    dip: Bounds { low: bottom, high: inside.lowest },
    ripple: Bounds { low: Int(inside.highest) - inside.lowest, high: top - bottom },
  }
}

const anything = Bounds { low: 0, high: full_reflection }

pub fn unknown(flaw: Flaw) -> Survey {
  Survey { flaw, average: anything, peak: anything, dip: anything, ripple: anything }
}

// More readings could raise the peak or lower the dip, but couldn't undo those that were taken.
fn partial(inside: Summary, flaw: Flaw) -> Survey {
  Survey {
    flaw,
    average: anything,
    peak: Bounds { ..anything, low: inside.highest },
    dip: Bounds { ..anything, high: inside.lowest },
    ripple: Bounds { ..anything, low: Int(inside.highest) - inside.lowest },
  }
}
