part of layout

// What the vectors hold for one column of the 16 bytes at `at`.
spec fn Columns.byte(self, text: [u8], at: Int, column: Int) -> u8 {
  require 0 <= column < 16

  (text.get(at + column) else 0) ^ @pattern[column]
}

spec fn Columns.suit(self, text: [u8], at: Int) -> Bool {
  opaque

  every column in 0..16 { @byte(text, at, column) <= @most[column] }
}

spec fn Columns.gathered(self, text: [u8], at: Int, place: Int) -> u8 {
  opaque

  require 0 <= place < 16

  @byte(text, at, @sources[place] & 15)
}

spec fn Layout.suits(self, text: [u8], at: Int) -> Bool {
  0 <= at <= text.size - max_width
    and @halves[0].suit(text, at)
    and (@width <= 16 or @halves[1].suit(text, at + 16))
}

spec fn Layout.gathered(self, text: [u8], at: Int, place: Int) -> u8 {
  require 0 <= place < 16

  first = @halves[0].gathered(text, at, place)
  if @width <= 16 { first } else { first | @halves[1].gathered(text, at + 16, place) }
}

proof fn xor_compares(byte: u8, pattern: u8) {
  claim ((byte ^ pattern) == 0) == (byte == pattern)
  claim if pattern == '0' and (byte ^ pattern) <= 9 { Int(byte ^ pattern) == Int(byte) - '0' }
}

proof fn column_is_accepted(layout: Layout, text: [u8], at: Int, column: Int) {
  require layout.suits(text, at), 0 <= column < layout.width

  spec byte = layout.halves[column / 16].byte(text, at + column / 16 * 16, column % 16)
  claim if layout.model.is_kept(column) {
    byte <= 9 and Int(byte) == Int(text[at + column]) - '0'
  } else {
    text[at + column] == layout.model.line[column]
  }

  half = layout.halves[column / 16]
  xor_compares(text[at + column], half.pattern[column % 16])
}

// One line of a batch has the digits that this layout gathers at `at`.
spec fn Layout.fills(self, text: [u8], at: Int, digits: batch.Digits, line: Int) -> Bool {
  require 0 <= line < batch.size

  @suits(text, at) and every place in 0..16 {
    batch.digit_of_line(digits, line, place) == @gathered(text, at, place)
  }
}

// One line of a batch has the digits of the reading in `text[from..to]`.
spec fn has_digits(digits: batch.Digits, line: Int, text: [u8], from: Int, to: Int) -> Bool {
  opaque

  require 0 <= line < batch.size

  wavelength = Wavelength.of(batch.number_of_line(digits, line, 0)) else return false
  value = Reflectance.of(batch.number_of_line(digits, line, 1)) else return false
  0 <= from < to <= text.size
    and (every place in 0..16 { batch.digit_of_line(digits, line, place) <= 9 })
    and notation.is_reading(text[from..to], Record { wavelength, value, is_rounded: false })
}

proof fn layout_reads(layout: Layout, text: [u8], at: Int, digits: batch.Digits, line: Int) {
  require 0 <= line < batch.size, layout.fills(text, at, digits, line)
  claim has_digits(digits, line, text, at, at + layout.width)

  written = text[at..at + layout.width]
  model = layout.model
  prove every column, byte in written {
    if model.is_kept(column) { '0' <= byte <= '9' } else { byte == model.line[column] }
  } by {
    column_is_accepted(layout, text, at, column)
  }

  prove every place in 0..16 {
    batch.digit_of_line(digits, line, place) == notation.digit(written, model.column_of(place)) <= 9
  }

  (wavelength, value) =
    (batch.number_of_line(digits, line, 0), batch.number_of_line(digits, line, 1))
  record = Record { wavelength: i32(wavelength), value: i32(value), is_rounded: false }
  digit_columns.likeness_reads(model, written, record)
}

proof fn line_ends_at_feed(digits: batch.Digits, line: Int, text: [u8], from: Int, to: Int) {
  require 0 <= line < batch.size, has_digits(digits, line, text, from, to)
  claim text[to - 1] == '\n' and every at in from..to - 1 { text[at] != '\n' }
}

proof fn line_is_kept(
  was: batch.Digits,
  now: batch.Digits,
  line: Int,
  text: [u8],
  from: Int,
  to: Int,
) {
  require 0 <= line < batch.size, has_digits(was, line, text, from, to)
  require every place in 0..16 {
    batch.digit_of_line(now, line, place) == batch.digit_of_line(was, line, place)
  }

  claim has_digits(now, line, text, from, to)
}

// A quarter of `row` has the digits of the line at `at`, and `highest` has taken in its bytes.
spec fn Layout.is_in(
  self,
  text: [u8],
  at: Int,
  row: [u8; 64],
  highest: [[u8; 64]; 2],
  quarter: Int,
) -> Bool {
  opaque

  require 0 <= quarter < 4

  every k in 0..16 {
    row[16 * quarter + k] == @gathered(text, at, k)
      and highest[0][16 * quarter + k] >= @halves[0].byte(text, at, k)
      and (@width <= 16 or highest[1][16 * quarter + k] >= @halves[1].byte(text, at + 16, k))
  }
}

spec fn has_risen(was: [[u8; 64]; 2], now: [[u8; 64]; 2]) -> Bool {
  every k in 0..64 { now[0][k] >= was[0][k] and now[1][k] >= was[1][k] }
}

proof fn line_is_filled(
  layout: Layout,
  text: [u8],
  at: Int,
  digits: batch.Digits,
  highest: [[u8; 64]; 2],
  line: Int,
) {
  require 0 <= line < batch.size, 0 <= at <= text.size - max_width
  require layout.is_in(text, at, digits[line % 4], highest, line / 4)
  require every k in 0..64 { highest[0][k] <= layout.halves[0].most[k % 16] }
  require layout.width <= 16 or every k in 0..64 { highest[1][k] <= layout.halves[1].most[k % 16] }
  claim layout.fills(text, at, digits, line)

  if layout.width > 16 {
    prove every k in 0..16 {
      layout.halves[1].byte(text, at + 16, k) <= layout.halves[1].most[k]
    }
  }
}
