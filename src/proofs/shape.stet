// Where the parts of an ordinary line are. Both fast readers are proved by showing that the line
// that they took has a shape, since any line that has one means what its digits say.
import ../notation { Amount }
import ../record { Record }
import ./digits { are_digits }

// Where each part of a number starts. A part that's left out starts where the next one does.
pub spec data Numeral {
  start: Int,
  whole: Int,
  point: Int,
  fraction: Int,
  letter: Int,    // the E
  exponent: Int,  // its digits, after any sign
  end: Int,
}

spec fn is_sign(text: [u8], from: Int, to: Int) -> Bool {
  to == from or to == from + 1 and 0 <= from < text.size and text[from] is '+' | '-'
}

pub spec fn Numeral.fits(self, text: [u8]) -> Bool {
  0 <= @start
    and is_sign(text, @start, @whole)
    and are_digits(text, @whole, @point)
    and are_digits(text, @fraction, @letter)
    and are_digits(text, @exponent, @end)
    and (@point == @fraction == @letter or @fraction == @point + 1 and text[@point] == '.')
    and (@whole < @point or @fraction < @letter)
    and (@letter == @exponent == @end
      or @letter < @exponent < @end <= @exponent + 3
        and text[@letter] is 'e' | 'E'
        and is_sign(text, @letter + 1, @exponent))
}

pub spec fn Numeral.digits(self, text: [u8]) -> [u8] {
  require @fits(text)

  text[@whole..@point] + text[@fraction..@letter]
}

pub spec fn Numeral.power(self, text: [u8]) -> Int {
  require @fits(text)

  size = value_of_digits(text[@exponent..@end], 10)
  if @letter < @end and text[@letter + 1] == '-' { -size } else { size }
}

pub spec fn Numeral.amount(self, text: [u8], places: Int) -> Amount {
  opaque

  require @fits(text)

  notation.rounded(@digits(text), @point - @whole + @power(text) + places, text[@start] == '-')
}

// `separator` and `comma` are where the line has punctuation after each number, or else -1.
pub spec data Shape { first: Numeral, separator: Int, second: Numeral, comma: Int, size: Int }

// The first line of `text` has this shape.
pub spec fn Shape.fits(self, text: [u8]) -> Bool {
  @first.fits(text)
    and @second.fits(text)
    and @first.end < @second.start
    and @second.end < @size <= text.size
    and (@separator == -1 or @first.end <= @separator < @second.start)
    and (@comma == -1 or @second.end <= @comma < @size - 1)
    and (every at in 0..@first.start { text[at] is ' ' | '\t' })
    and (every at in @first.end..@second.start {
      if at == @separator { text[at] is ',' | ';' } else { text[at] is ' ' | '\t' }
    })
    and (every at in @second.end..@size - 1 {
      if at == @comma { text[at] == ',' } else { text[at] is ' ' | '\t' | '\r' }
    })
    and text[@size - 1] == '\n'
}

pub spec fn Shape.gives(self, text: [u8], record: Record) -> Bool {
  @fits(text)
    and @first.amount(text, 3).units == record.wavelength
    and @second.amount(text, 6).units == record.value
    and @second.amount(text, 6).is_rounded == record.is_rounded
}

proof fn exponent_reads(numeral: Numeral, text: [u8]) {
  require numeral.fits(text)
  claim notation.exponent_of(text[numeral.letter..numeral.end]) == numeral.power(text)
}

proof fn numeral_reads(numeral: Numeral, text: [u8], places: Int) {
  require numeral.fits(text)
  claim notation.amount_of(text[numeral.start..numeral.end], places) == numeral.amount(text, places)

  exponent_reads(numeral, text)
  cell = text[numeral.start..numeral.end]
  unsigned = text[numeral.whole..numeral.end]
  prove unsigned == if cell[0] is '+' | '-' { cell[1..] } else { cell }
  mantissa_size = numeral.letter - numeral.whole
  prove (unsigned.find_where(c => c is 'e' | 'E') else unsigned.size) == mantissa_size
}

proof fn trims_to(text: [u8], from: Int, start: Int, end: Int, to: Int) {
  require 0 <= from <= start < end <= to <= text.size, text[start] > ' ', text[end - 1] > ' '
  require every at in from..to { start <= at < end or text[at] is ' ' | '\t' | '\r' }
  claim text[from..to].trim() == text[start..end]
}

spec fn Shape.trimmed_end(self) -> Int { max(@second.end, @comma + 1) }

proof fn cells_are_numerals(shape: Shape, text: [u8]) {
  require shape.fits(text)
  claim notation.cells_of(text[shape.first.start..shape.trimmed_end()])
    == (text[shape.first.start..shape.first.end], text[shape.second.start..shape.second.end])

  (first, second) = (shape.first, shape.second)
  (middle, end) = (max(first.end, shape.separator), max(second.end, shape.comma))
  line = text[first.start..shape.trimmed_end()]
  cells = text[first.start..end]
  prove (line.strip_suffix(",") else line) == cells
  prove every at, byte in cells {
    notation.punctuation.has(byte) == (first.start + at == shape.separator)
  }

  prove (cells.find_in(notation.punctuation) else cells.find_in(notation.blanks))
    == middle - first.start
  trims_to(text, first.start, first.start, first.end, middle)
  trims_to(text, middle + 1, second.start, second.end, end)
  prove text[second.start..second.end].find_in(notation.punctuation) is none
}

pub proof fn shape_reads(shape: Shape, text: [u8], record: Record) {
  require shape.gives(text, record)
  claim notation.is_reading(text[..shape.size], record)

  cells_are_numerals(shape, text)
  numeral_reads(shape.first, text, 3)
  numeral_reads(shape.second, text, 6)
  prove notation.record_of(text[shape.first.start..shape.trimmed_end()]) == record
}
