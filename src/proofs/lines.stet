// Lemmas on one straight line.
import ../curve { Line }
import ../survey { Window }

pub proof fn height_is_rounded(line: Line, x: Int) {
  require line.x0 < line.x1

  spec width = line.x1 - line.x0
  claim line.down(x) * width <= line.scaled(x) < line.down(x) * width + width
  claim line.up(x) * width - width < line.scaled(x) <= line.up(x) * width
}

pub proof fn ends_are_exact(line: Line) {
  require line.x0 < line.x1
  claim line.down(line.x0) == line.y0 and line.up(line.x0) == line.y0
  claim line.down(line.x1) == line.y1 and line.up(line.x1) == line.y1
}

// A height can be worked out as a rise from any other.
pub proof fn height_from(line: Line, x: Int, base: Int, scaled_rise: Int) {
  require line.x0 < line.x1, line.scaled(x) == base * (line.x1 - line.x0) + scaled_rise
  claim line.down(x) == base + scaled_rise.floor_div(line.x1 - line.x0)
  claim line.up(x) == base + scaled_rise.ceil_div(line.x1 - line.x0)
}

pub proof fn area_outside(line: Line, window: Window) {
  require line.x0 < line.x1, line.x1 <= window.from or window.to <= line.x0
  claim line.area(window).low == 0 and line.area(window).high == 0
}

pub proof fn area_between(line: Line, window: Window, from: Int, to: Int) {
  require from == line.nearest(window.from), to == line.nearest(window.to)
  claim line.area(window).low == (to - from) * (line.down(from) + line.down(to))
  claim line.area(window).high == (to - from) * (line.up(from) + line.up(to))
}

pub proof fn height_is_between(line: Line, x: Int) {
  require line.x0 < line.x1, line.x0 <= x <= line.x1
  claim min(line.y0, line.y1) <= line.down(x) <= line.up(x) <= max(line.y0, line.y1)
}

// A line has its extremes at the ends of any part of it.
pub proof fn stays_between(line: Line, from: Int, x: Int, to: Int) {
  require line.x0 < line.x1, from <= x <= to
  claim min(line.down(from), line.down(to)) <= line.down(x) <= line.up(x)
  claim line.up(x) <= max(line.up(from), line.up(to))

  if line.y0 <= line.y1 {
    rounding_keeps_order(line, from, x)
    rounding_keeps_order(line, x, to)
  } else {
    rounding_keeps_order(line, to, x)
    rounding_keeps_order(line, x, from)
  }
}

proof fn rounding_keeps_order(line: Line, a: Int, b: Int) {
  require line.x0 < line.x1, line.scaled(a) <= line.scaled(b)
  claim line.down(a) <= line.down(b) and line.up(a) <= line.up(b) and line.down(a) <= line.up(a)
}

pub proof fn area_is_between(line: Line, window: Window, bottom: Int, top: Int) {
  require line.x0 < line.x1
  require if line.x1 > window.from and line.x0 < window.to {
    bottom <= line.bottom(window) and line.top(window) <= top
  }

  spec from = line.nearest(window.from)
  spec to = line.nearest(window.to)
  spec area = line.area(window)
  claim 2 * bottom * (to - from) <= area.low <= area.high <= 2 * top * (to - from)

  if from < to { height_is_between(line, from) }
}

// Widening a window adds the area of the extra parts, give or take a unit of height for rounding.
pub proof fn area_grows(line: Line, window: Window, inner: Window, bottom: Int, top: Int) {
  require line.x0 < line.x1, window.from <= inner.from, inner.to <= window.to
  require if line.x1 > window.from and line.x0 < window.to {
    bottom <= line.bottom(window) and line.top(window) <= top
  }

  spec width = line.nearest(window.to) - line.nearest(window.from)
  spec extra = width - (line.nearest(inner.to) - line.nearest(inner.from))
  spec least = line.area(inner).low + 2 * bottom * extra - 2 * width
  spec most = line.area(inner).high + 2 * top * extra + 2 * width
  claim least <= line.area(window).low and line.area(window).high <= most

  (a, b) = (line.nearest(window.from), line.nearest(inner.from))
  (c, d) = (line.nearest(inner.to), line.nearest(window.to))
  if a < d {
    exact_areas_add(line, a, b, c)
    exact_areas_add(line, a, c, d)
    stays_between(line, a, b, d)
    stays_between(line, a, c, d)
    exact_area_is_between(line, a, b, bottom, top)
    exact_area_is_between(line, c, d, bottom, top)
    area_is_nearly_exact(line, window, a, d)
    area_is_nearly_exact(line, inner, b, c)
    cancel(
      line.area(inner).low + 2 * bottom * (b - a + d - c) - 2 * (d - a),
      line.area(window).low,
      line.x1 - line.x0,
    )
    cancel(
      line.area(window).high,
      line.area(inner).high + 2 * top * (b - a + d - c) + 2 * (d - a),
      line.x1 - line.x0,
    )
  }
}

// Twice the area under part of a line, with no rounding, times the line's width.
spec fn exact_area(line: Line, from: Int, to: Int) -> Int {
  opaque

  (to - from) * (line.scaled(from) + line.scaled(to))
}

proof fn exact_areas_add(line: Line, from: Int, middle: Int, to: Int) {
  claim exact_area(line, from, middle) + exact_area(line, middle, to) == exact_area(line, from, to)
}

proof fn exact_area_is_between(line: Line, from: Int, to: Int, bottom: Int, top: Int) {
  require line.x0 < line.x1, from <= to
  require bottom <= line.down(from),
    bottom <= line.down(to),
    line.up(from) <= top,
    line.up(to) <= top

  spec gap = line.x1 - line.x0
  claim 2 * bottom * gap * (to - from) <= exact_area(line, from, to) <= 2 * top * gap * (to - from)

  prove every x in [from, to] { bottom * gap <= line.scaled(x) <= top * gap } by {
    height_is_rounded(line, x)
  }
}

proof fn area_is_nearly_exact(line: Line, window: Window, from: Int, to: Int) {
  require line.x0 < line.x1, from == line.nearest(window.from), to == line.nearest(window.to)

  spec gap = line.x1 - line.x0
  spec area = line.area(window)
  claim area.low * gap <= exact_area(line, from, to) <= (area.low + 2 * (to - from)) * gap
  claim (area.high - 2 * (to - from)) * gap <= exact_area(line, from, to) <= area.high * gap

  area_between(line, window, from, to)
  height_is_rounded(line, from)
  height_is_rounded(line, to)
  heights = line.scaled(from) + line.scaled(to)
  (low, high) = (line.down(from) + line.down(to), line.up(from) + line.up(to))
  mul_monotonic(heights, (low + 2) * gap, to - from)
  mul_monotonic((high - 2) * gap, heights, to - from)
}

proof fn cancel(a: Int, b: Int, factor: Int) {
  require factor > 0, a * factor <= b * factor
  claim a <= b
}

// Cutting a line in two doesn't change the area under it.
pub proof fn areas_add(left: Line, right: Line, whole: Line, window: Window) {
  require window.from <= left.x0 < left.x1, right.x0 < right.x1 <= window.to
  require left.x1 == right.x0, left.y1 == right.y0
  require whole == Line { x0: left.x0, y0: left.y0, x1: right.x1, y1: right.y1 }
  require whole.scaled(left.x1) == left.y1 * (whole.x1 - whole.x0)
  claim left.area(window).low + right.area(window).low == whole.area(window).low
  claim left.area(window).high + right.area(window).high == whole.area(window).high

  area_inside(left, window)
}

pub proof fn area_inside(line: Line, window: Window) {
  require window.from <= line.x0 < line.x1 <= window.to
  claim line.area(window).low == (line.x1 - line.x0) * (line.y0 + line.y1) == line.area(window).high

  ends_are_exact(line)
}
