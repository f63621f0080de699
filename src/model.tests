// A slow, plain version of the rules in README.md, and random cases to compare it on. It walks
// every reading, and calls none of the code that it checks.
import random
import ./order { Band, Direction, Limit, Order, Statistic }
import ./skip { Stretch }
import ./spectrum { Spectrum }
import ./units { Percentage, Reflectance, Wavelength }
import ./verdict { Verdict }

pub const everything = 100_000_000

pub data Point { x: Int, y: Int }

pub fn points_of(spectrum: Spectrum, shift: Int = 0) -> List<Point> {
  List.filled_by(spectrum.values.size, i => Point {
    x: spectrum.wavelengths[i] + shift,
    y: spectrum.values[i],
  })
}

pub fn unskipped(points: [Point], stretches: [Stretch]) -> List<Point> {
  points.filter(point => stretches.all(stretch => point.x < stretch.from or point.x > stretch.to))
}

pub fn plain_verdict(points: [Point], order: Order, uncertainty: Int) -> Verdict {
  verdicts = order.bands.flat_map(band => {
    band.limits.map(limit => limit_verdict(points, band, limit, order.max_gap, uncertainty))
  })

  if verdicts.has(:failing) { return :failing }
  if verdicts.has(:remeasure) { :remeasure } else { :passing }
}

pub table word_for(found: Verdict) -> Str {
  :passing   => "pass"
  :remeasure => "RETEST"
  :failing   => "FAIL"
}

fn limit_verdict(points: [Point], band: Band, limit: Limit, max_gap: Int, error: Int) -> Verdict {
  inside = points.filter(point => band.from <= point.x <= band.to).map(point => point.y)
  is_usable = not inside.is_empty() and inside.all(y => -error <= y <= everything + error)
  highest = if is_usable { inside.max() else 0 } else { 0 }
  lowest = if is_usable { inside.min() else 0 } else { everything }

  // Join the readings with lines, and cut each line to the band.
  var is_complete = is_usable, covered = 0, least_area = 0, most_area = 0
  var top = highest, bottom = lowest
  for i in 1..points.size {
    (a, b) = (points[i - 1], points[i])
    (from, to) = (max(a.x, Int(band.from)), min(b.x, Int(band.to)))
    if from >= to { continue }
    if b.x - a.x > max_gap { is_complete = false }
    if min(a.y, b.y) < -error or max(a.y, b.y) > everything + error { is_complete = false }
    covered += to - from
    for x in [from, to] {
      scaled = a.y * (b.x - x) + b.y * (x - a.x)
      (down, up) = (scaled.floor_div(b.x - a.x), scaled.ceil_div(b.x - a.x))
      (least_area, most_area) = (least_area + down * (to - from), most_area + up * (to - from))
      (bottom, top) = (min(bottom, down), max(top, up))
    }
  }

  if covered < band.to - band.from { is_complete = false }
  if not is_complete { (bottom, top) = (0, everything) }
  (least, most) = match limit.statistic {
    :average if not is_complete => (-error, everything + error)
    :average => (least_area.floor_div(2 * covered) - error, most_area.ceil_div(2 * covered) + error)
    :peak => (highest - error, top + error)
    :dip => (bottom - error, lowest + error)
    :ripple => (highest - lowest - 2 * error, top - bottom + 2 * error)
  }

  if limit.direction is :at_most {
    if least > limit.value { return :failing }
    if is_complete and most <= limit.value { :passing } else { :remeasure }
  } else {
    if most < limit.value { return :failing }
    if is_complete and least >= limit.value { :passing } else { :remeasure }
  }
}

// Whatever their values, some readings are in the band, and short lines join them from edge to
// edge.
pub fn spans(points: [Point], band: Band, max_gap: Int) -> Bool {
  var covered = 0
  for i in 1..points.size {
    (a, b) = (points[i - 1].x, points[i].x)
    if b - a <= max_gap {
      covered += max(min(b, Int(band.to)) - max(a, Int(band.from)), 0)
    }
  }

  covered == band.to - band.from and points.any(point => band.from <= point.x <= band.to)
}

pub data Case { spectrum: Spectrum, order: Order, uncertainty: Percentage }

// Wavelengths are multiples of `step`, and values are small, so that a reading often lands right on
// an edge and a figure right on a limit.
pub fn any_case(edit rng: random.Rng, step: Int) -> Case {
  var wavelengths = List<Wavelength>(), values = List<Reflectance>()
  var at = rng.below(10), level = rng.below(20)
  for _ in 0..rng.below(150) {
    wavelengths.push(Wavelength(at * step))
    values.push(Reflectance(if rng.below(200) == 0 { -2 } else { level }))
    at += 1 + rng.below(if rng.below(30) == 0 { 6 } else { 3 })
    level = (level + rng.below(5) - 2).abs()
  }

  var bands = List<Band>()
  for index in 0..=rng.below(2) {
    from = rng.below(60)
    to = from + 1 + rng.below(if rng.below(2) == 0 { 8 } else { 100 })
    var limits = List<Limit>()
    for _ in 0..=rng.below(2) {
      limits.push(Limit {
        statistic: Statistic.all[rng.below(4)],
        direction: Direction.all[rng.below(2)],
        value: Percentage(rng.below(25)),
      })
    }

    bands.push(Band {
      name: "b{index}",
      from: Wavelength(from * step),
      to: Wavelength(to * step),
      limits,
    })
  }

  Case {
    spectrum: Spectrum(wavelengths, values),
    order: Order { max_gap: Wavelength(4 * step), bands },
    uncertainty: Percentage(rng.below(3)),
  }
}

// Where `any_case` puts its bands. Most are narrow, so that a band can still be fully measured.
pub fn any_stretches(edit rng: random.Rng, step: Int) -> List<Stretch> {
  var stretches = List<Stretch>()
  for _ in 0..rng.below(6) {
    from = rng.below(100)
    to = from + rng.below([1, 2, 3, 100][rng.below(4)])
    stretches.push(Stretch { from: Wavelength(from * step), to: Wavelength(to * step) })
  }

  stretches
}

pub fn order_text(order: Order) -> Text {
  var text = "max-gap {units.nm(order.max_gap)}\n"
  for band in order.bands {
    text.add("band {band.name} {units.nm(band.from)} {units.nm(band.to)}\n")
    for limit in band.limits {
      symbol = if limit.direction is :at_most { "<=" } else { ">=" }
      text.add("{limit.statistic.name} {symbol} {units.percent(limit.value)}\n")
    }
  }

  text
}

pub fn file_text(points: [Point]) -> Text {
  points.map(point => "{units.nm(point.x)},{units.percent(point.y)}\n").join("")
}
