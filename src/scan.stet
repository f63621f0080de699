// The vector loops over a run of readings, each beside the plain loop that it has to agree with.
import ./units { Reflectance, Wavelength }

pub data Summary {
  lowest: Reflectance,
  highest: Reflectance,
  widest_gap: i32,   // between the wavelengths of two readings in a row
  double_area: Int,  // under the straight lines that join the readings. Twice, so that it's whole.
}

// The last reading of `before` has to be the first of `after`.
pub fn join(before: Summary, after: Summary) -> Summary {
  Summary {
    lowest: min(before.lowest, after.lowest),
    highest: max(before.highest, after.highest),
    widest_gap: max(before.widest_gap, after.widest_gap),
    double_area: before.double_area + after.double_area,
  }
}

spec fn strip(wavelengths: [Wavelength], values: [Reflectance], i: Int) -> Int {
  (Int(wavelengths[i]) - wavelengths[i - 1]) * (Int(values[i]) + values[i - 1])
}

// Twice the area under the first `end` readings.
pub spec fn area_to(wavelengths: [Wavelength], values: [Reflectance], end: Int) -> Int {
  require end <= wavelengths.size, end <= values.size

  if end <= 1 {
    0
  } else {
    area_to(wavelengths, values, end - 1) + strip(wavelengths, values, end - 1)
  }
}

// The area under some of the readings is the difference of two areas that start at the first.
pub proof fn area_of_part(wavelengths: [Wavelength], values: [Reflectance], first: Int, end: Int) {
  require 0 <= first < end <= values.size, wavelengths.size == values.size
  claim area_to(wavelengths[first..end], values[first..end], end - first)
    == area_to(wavelengths, values, end) - area_to(wavelengths, values, first + 1)
}

pub spec fn is_rising(wavelengths: [Wavelength]) -> Bool {
  every i in 1..wavelengths.size { wavelengths[i - 1] < wavelengths[i] }
}

// So the vector loop's wrapping sums never wrap.
proof fn area_is_bounded(wavelengths: [Wavelength], values: [Reflectance], end: Int) {
  require 1 <= end <= values.size, wavelengths.size == values.size, is_rising(wavelengths)
  claim area_to(wavelengths, values, end).abs() <= 2 * units.max_units * Int(wavelengths[end - 1])

  if end > 1 { area_is_bounded(wavelengths, values, end - 1) }
}

spec fn is_gap(width: Int, wavelengths: [Wavelength]) -> Bool {
  width == 0
    or width > 0 and any i in 1..wavelengths.size { wavelengths[i] - wavelengths[i - 1] == width }
}

fn plain_summarize(wavelengths: [Wavelength], values: [Reflectance]) -> Summary {
  require wavelengths.size == values.size, values.size > 0
  claim values.has(result.lowest) and values.has(result.highest)
  claim every value in values { result.lowest <= value <= result.highest }
  claim every i in 1..values.size { wavelengths[i] - wavelengths[i - 1] <= result.widest_gap }
  claim is_gap(result.widest_gap, wavelengths)
  claim result.double_area == area_to(wavelengths, values, values.size)

  var lowest = values[0], highest = values[0], widest_gap: i32 = 0, double_area = 0
  for i in 1..values.size {
    gap = wavelengths[i] - wavelengths[i - 1]
    if values[i] < lowest { lowest = values[i] }
    if values[i] > highest { highest = values[i] }
    if gap > widest_gap { widest_gap = gap }
    double_area += Int(gap) * Int(values[i - 1] + values[i])
  }

  Summary { lowest, highest, widest_gap, double_area }
}

const lanes = 16

// Finds all four figures in one pass. The wavelengths have to be in rising order.
pub simd fn summarize(wavelengths: [Wavelength], values: [Reflectance]) -> Summary {
  require wavelengths.size == values.size, values.size > 0
  claim same as plain_summarize
  claim values.has(result.lowest) and values.has(result.highest)
  claim every value in values { result.lowest <= value <= result.highest }
  claim every i in 1..values.size { wavelengths[i] - wavelengths[i - 1] <= result.widest_gap }
  claim is_gap(result.widest_gap, wavelengths)
  claim if is_rising(wavelengths) {
    result.double_area == area_to(wavelengths, values, values.size)
  } by {
    area_is_bounded(wavelengths, values, values.size)
  }

  if values.size <= lanes { return plain_summarize(wavelengths, values) }

  var totals = Totals { lowest: [values[0]; lanes], highest: [values[0]; lanes] }, at: Size = 1
  while at + lanes <= values.size {
    invariant every i in 0..at { totals.lowest[max(i - 1, 0) % lanes] <= values[i] }
    invariant every i in 0..at { totals.highest[max(i - 1, 0) % lanes] >= values[i] }
    invariant every k in 0..lanes { is_gap(totals.widest_gap[k], wavelengths) }
    invariant wraps_to(totals.area(), area_to(wavelengths, values, at))
    invariant every i in 1..at {
      wavelengths[i] - wavelengths[i - 1] <= totals.widest_gap[(i - 1) % lanes]
    }

    totals.add(wavelengths, values, at, repeated: 0)
    at += lanes
  }

  if at < values.size {
    totals.add(wavelengths, values, values.size - lanes, repeated: i32(at + lanes - values.size))
  }

  prove wraps_to(totals.area(), area_to(wavelengths, values, values.size))
  prove every k in 0..lanes { is_gap(totals.widest_gap[k], wavelengths) }
  found = totals.summary()
  prove values.has(found.lowest) and values.has(found.highest)
  prove every value in values { found.lowest <= value <= found.highest }
  prove every i in 1..values.size { wavelengths[i] - wavelengths[i - 1] <= found.widest_gap }
  found
}

// A Summary in the making, with each figure spread over the lanes of a vector.
data Totals {
  lowest: [Reflectance; lanes],
  highest: [Reflectance; lanes],
  widest_gap: [i32; lanes] = [0; lanes],
  double_area: [Int; lanes / 2] = [0; lanes / 2],
}

spec fn wraps_to(a: Int, b: Int) -> Bool { (a - b) % (1 << 64) == 0 }

spec fn Totals.area(self) -> Int {
  a = @double_area
  a[0] + a[1] + a[2] + a[3] + a[4] + a[5] + a[6] + a[7]
}

inline fn Totals.summary(self) -> Summary {
  claim wraps_to(result.double_area, @area())
  claim result.widest_gap == 0 or result.widest_gap > 0 and @widest_gap.has(result.widest_gap)
  claim @lowest.has(result.lowest) and @highest.has(result.highest)
  claim every k in 0..lanes {
    result.lowest <= @lowest[k]
      and result.highest >= @highest[k]
      and result.widest_gap >= @widest_gap[k]
  }

  var lowest = @lowest[0], highest = @highest[0], widest_gap: i32 = 0, double_area = 0
  for k in 0..lanes { lowest = min(lowest, @lowest[k]) }
  for k in 0..lanes { highest = max(highest, @highest[k]) }
  for k in 0..lanes { widest_gap = max(widest_gap, @widest_gap[k]) }
  for k in 0..lanes / 2 { double_area = double_area +% @double_area[k] }
  Summary { lowest, highest, widest_gap, double_area }
}

// Takes in a reading for each lane, from `at` on, with the gap before it. The first `repeated` of
// them have been taken in already, which only matters to the area.
inline fn Totals.add(
  edit self,
  wavelengths: [Wavelength],
  values: [Reflectance],
  at: Size,
  repeated: i32,
) {
  require wavelengths.size == values.size, 1 <= at <= values.size - lanes, 0 <= repeated < lanes
  claim wraps_to(
    @area() - (old self).area(),
    area_to(wavelengths, values, at + lanes) - area_to(wavelengths, values, at + repeated),
  ) by {
    unfold area_to(wavelengths, values, at + lanes) 17
    cases repeated
  }

  claim every k in 0..lanes {
    @lowest[k] == min((old @lowest)[k], values[at + k])
      and @highest[k] == max((old @highest)[k], values[at + k])
      and @widest_gap[k] == max((old @widest_gap)[k], wavelengths[at + k] - wavelengths[at + k - 1])
  }

  var gaps = [i32(0); lanes], sums = [i32(0); lanes]
  for k in 0..lanes { gaps[k] = wavelengths[at + k] - wavelengths[at + k - 1] }
  for k in 0..lanes { sums[k] = values[at + k] + values[at + k - 1] }
  for k in 0..lanes { @lowest[k] = min(@lowest[k], values[at + k]) }
  for k in 0..lanes { @highest[k] = max(@highest[k], values[at + k]) }
  for k in 0..lanes { @widest_gap[k] = max(@widest_gap[k], gaps[k]) }
  for k in 0..lanes {
    gaps[k] = if i32(k) < repeated { 0 } else { gaps[k] }
  }

  // Rising wavelengths have gaps that add up to at most 10^9, so this stays within 2 * 10^18 and
  // never wraps. An overflow guard here would keep the loop from being vectorized.
  for k in 0..lanes / 2 {
    pair = Int(gaps[2 * k]) * Int(sums[2 * k]) + Int(gaps[2 * k + 1]) * Int(sums[2 * k + 1])
    @double_area[k] = @double_area[k] +% pair
  }
}

fn plain_find_first(values: [Reflectance], wanted: Reflectance) -> Int? {
  for i, value in values {
    if value == wanted { return i }
  }

  none
}

const block_size = 32

pub simd fn find_first(values: [Reflectance], wanted: Reflectance) -> Int? {
  claim same as plain_find_first
  claim result == values.find(wanted)

  var at: Size = 0
  while at + block_size <= values.size {
    var matches: u32 = 0
    for k in 0..block_size {
      matches |= if values[at + k] == wanted { u32(1) << k } else { 0 }
    }

    if matches != 0 { return at + matches.trailing_zeros() }
    at += block_size
  }

  at + try plain_find_first(values[at..], wanted)
}

fn plain_count_in_order(wavelengths: [Wavelength], is_falling: Bool) -> Size {
  for i in 1..wavelengths.size {
    (earlier, later) = (wavelengths[i - 1], wavelengths[i])
    if earlier == later or (earlier > later) != is_falling { return i }
  }

  wavelengths.size
}

// How many wavelengths there are before the first that's repeated or out of order.
pub simd fn count_in_order(wavelengths: [Wavelength], is_falling: Bool) -> Size {
  claim same as plain_count_in_order
  claim result <= wavelengths.size
  claim if result < wavelengths.size {
    result > 0
      and if is_falling {
        wavelengths[result - 1] <= wavelengths[result]
      } else {
        wavelengths[result - 1] >= wavelengths[result]
      }
  }

  claim every i in 1..result {
    if is_falling {
      wavelengths[i - 1] > wavelengths[i]
    } else {
      wavelengths[i - 1] < wavelengths[i]
    }
  }

  var least_step: i32 = 1, greatest_step: i32 = -1
  for i in 1..wavelengths.size {
    step = wavelengths[i] - wavelengths[i - 1]
    least_step = min(least_step, step)
    greatest_step = max(greatest_step, step)
  }

  is_in_order = if is_falling { greatest_step < 0 } else { least_step > 0 }
  if is_in_order { wavelengths.size } else { plain_count_in_order(wavelengths, is_falling) }
}
