// Lemmas on one straight line.
import ../curve { Line }
import ../survey { Window }

pub proof fn height_is_rounded(line: Line, x: Int) {
  require line.x0 < line.x1

  spec width = line.x1 - line.x0
  claim line.down(x) * width <= line.scaled(x) < line.down(x) * width + width
  claim line.up(x) * width - width < line.scaled(x) <= line.up(x) * width
}

pub proof fn ends_are_exact(line: Line) {
  require line.x0 < line.x1
  claim line.down(line.x0) == line.y0 and line.up(line.x0) == line.y0
  claim line.down(line.x1) == line.y1 and line.up(line.x1) == line.y1

  height_from(line, line.x0, line.y0, 0)
  height_from(line, line.x1, line.y1, 0)
}

// A height can be worked out as a rise from any other.
pub proof fn height_from(line: Line, x: Int, base: Int, scaled_rise: Int) {
  require line.x0 < line.x1, line.scaled(x) == base * (line.x1 - line.x0) + scaled_rise
  claim line.down(x) == base + scaled_rise.floor_div(line.x1 - line.x0)
  claim line.up(x) == base + scaled_rise.ceil_div(line.x1 - line.x0)

  height_is_rounded(line, x)
}

pub proof fn area_outside(line: Line, window: Window) {
  require line.x0 < line.x1, line.x1 <= window.from or window.to <= line.x0
  claim line.area(window).low == 0 and line.area(window).high == 0
}

pub proof fn area_between(line: Line, window: Window, from: Int, to: Int) {
  require from == line.nearest(window.from), to == line.nearest(window.to)
  claim line.area(window).low == (to - from) * (line.down(from) + line.down(to))
  claim line.area(window).high == (to - from) * (line.up(from) + line.up(to))
}
