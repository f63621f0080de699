// A slow, plain version of the advice in README.md and NOTES.md. Like the model of verdicts that it
// builds on, it calls none of the code that it checks.
import ./model { Case, Point, everything, plain_verdict, word_for }
import ./order { Band, Order }
import ./units { Wavelength }
import ./verdict { Verdict }

// The order with each band's edges divided by 1 + step / 1000, and rounded outward.
pub fn divided(order: Order, step: Int) -> Order {
  bands = order.bands.map(band => {
    (from, to) = (Int(band.from) * 1000, Int(band.to) * 1000)
    is_exact = to % (1000 + step) == 0
    Band {
      ..band,
      from: Wavelength(from / (1000 + step)),
      to: Wavelength(to / (1000 + step) + if is_exact { 0 } else { 1 }),
    }
  })

  Order { ..order, bands }
}

// The piece is a RETEST, and has a band that isn't fully measured.
pub fn is_unmeasured(points: [Point], order: Order, error: Int) -> Bool {
  plain_verdict(points, order, error) is :remeasure and order.bands.any(band => {
    if not model.spans(points, band, order.max_gap) { return true }
    first = points.find_last_where(point => point.x <= band.from) else panic("it's spanned")
    last = points.find_where(point => point.x >= band.to) else panic("it's spanned")
    points[first..last + 1].any(point => not -error <= point.y <= everything + error)
  })
}

// Of the steps with the most passes, the unbroken range to advise from. Each item of `passes` is a
// step's count, from the thinnest. This tries every pair of ends, and keeps the first of the best.
pub fn plain_range(passes: [Int]) -> (Int, Int) {
  (reach, most) = (passes.size / 2, passes.max() else 0)
  var best: (Int, Int)? = none
  for low in -reach..=reach {
    for high in low..=reach {
      if passes[reach + high] < most { break }
      if passes[reach] == most and not (low <= 0 <= high) { continue }
      if best is some((from, to)) {
        if high - low < to - from { continue }
        if high - low == to - from and (low + high).abs() >= (from + to).abs() { continue }
      }

      best = (low, high)
    }
  }

  best else panic("some step has the most")
}

// The advice's lines, with one space between columns.
pub fn plain_advice(pieces: [List<Point>?], case: Case, reach: Int) -> List<Text> {
  orders = List.filled_by(2 * reach + 1, at => divided(case.order, at - reach))
  verdicts = pieces.map(piece => orders.map(wanted => {
    points = piece else return Verdict.remeasure
    plain_verdict(points, wanted, case.uncertainty)
  }))

  edges = orders.flat_map(wanted => wanted.bands.flat_map(band => [band.from, band.to]))
  (from, to) = (edges.min() else 0, edges.max() else 0)
  short = pieces.filter_map(piece => piece).count(points => {
    not points.any(point => point.x <= from) or not points.any(point => point.x >= to)
  })

  var scans = List<Text>()
  searched = "{units.nm(from)} to {units.nm(to)} nm"
  if short > 0 {
    scans.push("Scans that don't cover the search's {searched}: {short}.")
  }

  passes = List.filled_by(orders.size, at => verdicts.count(found => found[at] is :passing))
  var lines = List<Text>()
  if passes.all(count => count == 0) {
    lines.push("Next run: no correction of up to {unsigned(reach)} makes any position pass.")
    return lines + scans
  }

  (low, high) = plain_range(passes)
  middle = (low + high).sign() * (low + high).abs().floor_div(2)
  (end, beyond) = if low.abs() < high.abs() { (low, low - 1) } else { (high, high + 1) }
  is_open = low <= 0 <= high and middle != 0 and pieces.filter_map(piece => piece).all(points => {
    (at_end, further) = (orders[reach + end], orders[reach + beyond])
    plain_verdict(points, at_end, case.uncertainty) is not :passing
      or plain_verdict(points, further, case.uncertainty) is :passing
      or is_unmeasured(points, further, case.uncertainty)
  })

  step = if is_open { 0 } else { middle }
  next = reach + step
  gains = verdicts.count(found => found[reach] is not :passing and found[next] is :passing)
  losses = passes[reach] + gains - passes[next]
  lines.push(match step.sign() {
    0 => "Next run: keep the thickness."
    1 => "Next run: make every layer {unsigned(step)} thicker."
    else => "Next run: make every layer {unsigned(step)} thinner."
  })

  change = "That gains {gains} and loses {losses}."
  lines.push("{passes[next]} of {pieces.size} would pass with {span(low, high)}. {change}")
  if is_open {
    lines.push("The scans can't show whether that range goes on beyond {signed(end)}.")
  }

  if max(-low, high) == reach { lines.push("That range reaches the end of the search.") }
  lines.append(scans)
  lines.push("position now next passes with")
  for i, found in verdicts {
    words = "{word_for(found[reach])} {word_for(found[next]).replace("RETEST", "unsure")}"
    lines.push("P{i} {words} {plain_spans(found)}")
  }

  lines
}

fn plain_spans(verdicts: [Verdict]) -> Text {
  reach = verdicts.size / 2
  passing = List.filled_by(verdicts.size, at => at).filter(at => verdicts[at] is :passing)
  firsts = passing.filter(at => not passing.has(at - 1))
  lasts = passing.filter(at => not passing.has(at + 1))
  if passing.is_empty() { return "none" }
  List.filled_by(firsts.size, i => span(firsts[i] - reach, lasts[i] - reach)).join(", ")
}

fn span(low: Int, high: Int) -> Text {
  if low == high { signed(low) } else { "{signed(low)} to {signed(high)}" }
}

fn signed(step: Int) -> Text { ["-", "", "+"][step.sign() + 1] + unsigned(step) }

fn unsigned(step: Int) -> Text {
  "{step.abs() / 10}{if step % 10 == 0 { "" } else { ".{step.abs() % 10}" }}%"
}
