// Reads an ordinary line of a spectrum's file in one pass, without vectors. It only takes lines
// that it's sure of, and gives what `record.read` would.
import ./notation
import ./proofs/digits as lemmas
import ./proofs/shape { Numeral, Shape, shape_reads }
import ./record { Record }
import ./units { Number, Places, Units, Wavelength }

// The size includes the line feed.
pub data OrdinaryLine { record: Record, size: Size, shape: ProofOnly<Shape> }

// Reads the first line of `text` in one pass. Returns none unless it's an ordinary reading, and the
// line feed is there.
pub inline fn read_first(text: [u8]) -> OrdinaryLine? {
  claim if result is some(line) {
    0 < line.size <= text.size
      and notation.is_reading(text[..line.size], line.record)
      and line.shape.size == line.size
      and line.shape.fits(text[..line.size])
  }

  var cursor = Cursor { text }
  cursor.skip_blanks()
  (position, first) = try cursor.number(units.wavelength_places)
  first_end = cursor.at
  cursor.skip_blanks()
  spec separator = if text.get(cursor.at) is some(',' | ';') { Int(cursor.at) } else { -1 }
  if cursor.skip(',') or cursor.skip(';') { cursor.skip_blanks() }
  if cursor.at == first_end { return none }

  (value, second) = try cursor.number(units.reflectance_places)
  spec var comma = -1
  if not cursor.skip('\n') {
    cursor.skip_blanks()
    spec comma = if text.get(cursor.at) == ',' { Int(cursor.at) } else { -1 }
    _ = cursor.skip(',')
    _ = cursor.skip('\r')
    if not cursor.skip('\n') { return none }
  }

  wavelength = try Wavelength.of(position.units)
  record = Record { wavelength, value: value.units, is_rounded: value.is_rounded }
  spec parts = Shape { first, separator, second, comma, size: cursor.at }
  proof shape_reads(parts, text, record)
  OrdinaryLine { record, size: cursor.at, shape: proof_only(parts) }
}

type Cursor { text: [u8], at: Size = 0 }

inline fn Cursor.skip(edit self, byte: u8) -> Bool {
  if @at >= @text.size or @text[@at] != byte { return false }
  @at += 1
  true
}

inline fn Cursor.skip_blanks(edit self) {
  claim @text == old @text and old @at <= @at
  claim every at in old @at..@at { @text.get(at) is some(' ' | '\t') }

  while @at < @text.size and @text[@at] is ' ' | '\t' { @at += 1 }
}

// Returns whether it was a minus.
inline fn Cursor.skip_sign(edit self) -> Bool { not @skip('+') and @skip('-') }

const powers_of_ten = List.filled_by(19, n => 10.pow(n))
const too_long = 100_000_000_000_000_000

// Appends digits to `number`, and returns how many. It stops short of any that might not fit, and
// then the line isn't taken, since a digit isn't a separator.
inline fn Cursor.add_digits(edit self, edit number: Int) -> Int {
  proved require @at <= @text.size
  claim @text == old @text and result == @at - old @at and lemmas.are_digits(@text, old @at, @at)
  claim number == lemmas.appended(old number, @text, old @at, @at)

  start = @at
  while @at < @text.size and @text[@at].is_digit() and 0 <= number < too_long {
    number = number * 10 + (Int(@text[@at]) - '0')
    @at += 1
  }

  @at - start
}

inline fn Cursor.number(edit self, places: Places) -> (Number, ProofOnly<Numeral>)? {
  proved require @at <= @text.size
  claim @text == old @text
  claim if result is some((number, numeral)) {
    numeral.start == old @at
      and numeral.end == @at
      and numeral.fits(@text)
      and number.equals(numeral.amount(@text, places))
  }

  is_negative = @skip_sign()
  spec whole = @at
  var digits = 0, exponent = 0
  whole_size = @add_digits(edit digits)
  fraction_size = if @skip('.') { @add_digits(edit digits) } else { 0 }
  if whole_size + fraction_size == 0 { return none }
  spec letter = @at
  spec var exponent_start = @at
  if @skip('e') or @skip('E') {
    is_small = @skip_sign()
    spec exponent_start = @at
    if not 1 <= @add_digits(edit exponent) <= 3 { return none }
    if is_small { exponent = -exponent }
  }

  spec numeral = Numeral {
    start: old @at,
    whole,
    point: whole + whole_size,
    fraction: letter - fraction_size,
    letter,
    exponent: exponent_start,
    end: @at,
  }

  spec written = numeral.digits(@text)
  prove exponent == numeral.power(@text)
  prove digits == notation.leading(written, written.size) by {
    lemmas.appended_is_leading(written, 0, @text, whole, numeral.point)
    lemmas.appended_is_leading(written, whole_size, @text, numeral.fraction, letter)
  }

  number = try scaled(digits, places - fraction_size + exponent, is_negative, proof_only(written))
  (number, proof_only(numeral))
}

// Multiplies by a power of ten, and rounds.
inline fn scaled(
  digits: Int,
  power: Int,
  is_negative: Bool,
  written: ProofOnly<List<u8>>,
) -> Number? {
  proved require lemmas.are_digits(written, 0, written.size)
  proved require digits == notation.leading(written, written.size)
  claim if result is some(number) {
    number.equals(notation.rounded(written, written.size + power, is_negative))
  }

  scale = try powers_of_ten.get(power.abs())
  proof {
    prove every n in 0..19 { powers_of_ten[n] == pow10(n) }
    if power >= 0 {
      lemmas.zeros_multiply(written, written.size, written.size + power)
    } else {
      lemmas.dividing_rounds(written, written.size + power)
    }
  }

  (size, rest) = if power >= 0 {
    (try digits.checked_mul(scale), 0)
  } else {
    ((digits + scale / 2) / scale, digits % scale)
  }

  Number { units: try Units.of(if is_negative { -size } else { size }), is_rounded: rest != 0 }
}
