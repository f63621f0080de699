// One line of a spectrum's file.
import ./notation
import ./proofs/digits as lemmas
import ./proofs/shape { Numeral, Shape, shape_reads }
import ./units { Number, Places, Reflectance, Units, Wavelength }

pub table Fault   | message: Str {
  not_two_columns | "expected a wavelength and a reflectance"
  bad_wavelength  | "the wavelength isn't a number from 0 to 1000000"
  bad_reflectance | "the reflectance isn't a number from -1000 to 1000"
  out_of_order    | "the wavelength is repeated or out of order"
}

pub data Record { wavelength: Wavelength, value: Reflectance, is_rounded: Bool }

const punctuation = ascii_set(",;")
const blanks = ascii_set(" \t")
const separators = ascii_set(",; \t")

pub const byte_order_mark = "\u{feff}"

// Blank lines and comments can be anywhere, but headings only above the first reading.
pub fn read_unless_ignored(line: [u8], is_at_top: Bool) -> Record? {
  // A comment with a CR in it could be hiding a reading.
  if line.is_empty() or (line[0] == '#' and not line.has('\r')) { return none }
  read(line) catch fault {
    if is_at_top and could_be_heading(line) { return none }
    fail fault
  }
}

// Whether a line that can't be read may be left out, if it's above the first reading. A whole scan
// whose lines end with CR alone is one line here.
fn could_be_heading(line: [u8]) -> Bool {
  claim result == notation.could_be_heading(line)

  not resembles_reading(line) and not (line.has('\r') and line.split('\r').any(could_be_reading))
}

fn could_be_reading(part: [u8]) -> Bool {
  claim result == notation.could_be_reading(part)

  line = (part.trim().strip_prefix(byte_order_mark) else part).trim()
  _ = read(line) catch _ { return resembles_reading(line) }
  true
}

// Whether a line that can't be read may be left out, so long as no reading comes below it. There
// could be one after a CR, or after the byte order mark of a file that was joined on.
pub fn could_be_footer(line: [u8]) -> Bool {
  claim result == notation.could_be_footer(line)

  not line.has('\r')
    and not resembles_reading((line.strip_prefix(byte_order_mark) else line).trim())
}

// Tells a damaged reading, such as 400,NaN or 400 0,5, from a heading, such as 45 deg or a date.
fn resembles_reading(line: [u8]) -> Bool {
  claim result == notation.resembles_reading(line)

  at = line.find_in(separators) else return false
  units.read_number(line[..at], units.wavelength_places) is not none
    and line[at..].trim().first() is some(',' | ';' | '0'..='9' | '+' | '-' | '.')
}

// This is the rule for a line, once it's trimmed. The faster ways to read one only take lines that
// they're sure of, and leave the rest to it.
pub fn read(line: [u8]) -> Record {
  claim if succeeds { notation.record_of(line) == result } else { notation.record_of(line) is none }

  cells = line.strip_suffix(",") else line  // Some instruments end each line with a comma.
  at = cells.find_in(punctuation) else cells.find_in(blanks) else fail Fault.not_two_columns
  second = cells[at + 1..].trim()
  if second.find_in(punctuation) is not none { fail Fault.not_two_columns }

  position =
    units.read_number(cells[..at].trim(), units.wavelength_places) else fail Fault.bad_wavelength
  wavelength = Wavelength.of(position.units) else fail Fault.bad_wavelength
  value = units.read_number(second, units.reflectance_places) else fail Fault.bad_reflectance
  Record { wavelength, value: value.units, is_rounded: value.is_rounded }
}

// The size includes the line feed.
pub data OrdinaryLine { record: Record, size: Size, shape: ProofOnly<Shape> }

// Reads the first line of `text` in one pass. Returns none unless it's an ordinary reading, and the
// line feed is there.
pub inline fn read_first(text: [u8]) -> OrdinaryLine? {
  claim if result is some(line) {
    0 < line.size <= text.size
      and notation.is_reading(text[..line.size], line.record)
      and line.shape.size == line.size
      and line.shape.fits(text[..line.size])
  }

  var cursor = Cursor { text }
  cursor.skip_blanks()
  (position, first) = try cursor.number(units.wavelength_places)
  first_end = cursor.at
  cursor.skip_blanks()
  spec separator = if text.get(cursor.at) is some(',' | ';') { Int(cursor.at) } else { -1 }
  if cursor.skip(',') or cursor.skip(';') { cursor.skip_blanks() }
  if cursor.at == first_end { return none }

  (value, second) = try cursor.number(units.reflectance_places)
  spec var comma = -1
  if not cursor.skip('\n') {
    cursor.skip_blanks()
    spec comma = if text.get(cursor.at) == ',' { Int(cursor.at) } else { -1 }
    _ = cursor.skip(',')
    _ = cursor.skip('\r')
    if not cursor.skip('\n') { return none }
  }

  wavelength = try Wavelength.of(position.units)
  record = Record { wavelength, value: value.units, is_rounded: value.is_rounded }
  spec parts = Shape { first, separator, second, comma, size: cursor.at }
  proof shape_reads(parts, text, record)
  OrdinaryLine { record, size: cursor.at, shape: proof_only(parts) }
}

type Cursor { text: [u8], at: Size = 0 }

inline fn Cursor.skip(edit self, byte: u8) -> Bool {
  if @at >= @text.size or @text[@at] != byte { return false }
  @at += 1
  true
}

inline fn Cursor.skip_blanks(edit self) {
  claim @text == old @text and old @at <= @at
  claim every at in old @at..@at { @text.get(at) is some(' ' | '\t') }

  while @at < @text.size and @text[@at] is ' ' | '\t' { @at += 1 }
}

// Returns whether it was a minus.
inline fn Cursor.skip_sign(edit self) -> Bool { not @skip('+') and @skip('-') }

const powers_of_ten = List.filled_by(19, n => 10.pow(n))
const too_long = 100_000_000_000_000_000

// Appends digits to `number`, and returns how many. It stops short of any that might not fit, and
// then the line isn't taken, since a digit isn't a separator.
inline fn Cursor.add_digits(edit self, edit number: Int) -> Int {
  proved require @at <= @text.size
  claim @text == old @text and result == @at - old @at and lemmas.are_digits(@text, old @at, @at)
  claim number == lemmas.appended(old number, @text, old @at, @at)

  start = @at
  while @at < @text.size and @text[@at].is_digit() and 0 <= number < too_long {
    number = number * 10 + (Int(@text[@at]) - '0')
    @at += 1
  }

  @at - start
}

inline fn Cursor.number(edit self, places: Places) -> (Number, ProofOnly<Numeral>)? {
  proved require @at <= @text.size
  claim @text == old @text
  claim if result is some((number, numeral)) {
    numeral.start == old @at
      and numeral.end == @at
      and numeral.fits(@text)
      and number.equals(numeral.amount(@text, places))
  }

  is_negative = @skip_sign()
  spec whole = @at
  var digits = 0, exponent = 0
  whole_size = @add_digits(edit digits)
  fraction_size = if @skip('.') { @add_digits(edit digits) } else { 0 }
  if whole_size + fraction_size == 0 { return none }
  spec letter = @at
  spec var exponent_start = @at
  if @skip('e') or @skip('E') {
    is_small = @skip_sign()
    spec exponent_start = @at
    if not 1 <= @add_digits(edit exponent) <= 3 { return none }
    if is_small { exponent = -exponent }
  }

  spec numeral = Numeral {
    start: old @at,
    whole,
    point: whole + whole_size,
    fraction: letter - fraction_size,
    letter,
    exponent: exponent_start,
    end: @at,
  }

  spec written = numeral.digits(@text)
  prove exponent == numeral.power(@text)
  prove digits == notation.leading(written, written.size) by {
    lemmas.appended_is_leading(written, 0, @text, whole, numeral.point)
    lemmas.appended_is_leading(written, whole_size, @text, numeral.fraction, letter)
  }

  number = try scaled(digits, places - fraction_size + exponent, is_negative, proof_only(written))
  (number, proof_only(numeral))
}

// Multiplies by a power of ten, and rounds.
inline fn scaled(
  digits: Int,
  power: Int,
  is_negative: Bool,
  written: ProofOnly<List<u8>>,
) -> Number? {
  proved require lemmas.are_digits(written, 0, written.size)
  proved require digits == notation.leading(written, written.size)
  claim if result is some(number) {
    number.equals(notation.rounded(written, written.size + power, is_negative))
  }

  scale = try powers_of_ten.get(power.abs())
  proof {
    prove every n in 0..19 { powers_of_ten[n] == pow10(n) }
    if power >= 0 {
      lemmas.zeros_multiply(written, written.size, written.size + power)
    } else {
      lemmas.dividing_rounds(written, written.size + power)
    }
  }

  (size, rest) = if power >= 0 {
    (try digits.checked_mul(scale), 0)
  } else {
    ((digits + scale / 2) / scale, digits % scale)
  }

  Number { units: try Units.of(if is_negative { -size } else { size }), is_rounded: rest != 0 }
}
