// Wavelengths and reflectances are whole numbers of small units. So sums are exact in any order,
// and a figure that sits right on a limit isn't pushed over it by binary rounding.
import ./notation
import ./proofs/digits as lemmas

pub const wavelength_places = 3   // A wavelength counts thousandths of a nanometer.
pub const reflectance_places = 6  // A reflectance counts millionths of a percent.
pub const full_reflection = 100_000_000

// Up to this many units, the sum of two numbers still fits in a 32-bit vector lane.
pub const max_units = 1_000_000_000

pub type Units = i32 where -max_units <= it <= max_units
pub type Wavelength = i32 where 0 <= it <= max_units

// As an instrument reports it. Noise and faults can take it below 0% or above 100%.
pub type Reflectance = Units

// From 0% to 100%, as a limit or an uncertainty is.
pub type Percentage = i32 where 0 <= it <= full_reflection

pub type Places = Int where 0 <= it <= reflectance_places
pub data Number { units: Units, is_rounded: Bool }

pub spec fn Number.equals(self, amount: notation.Amount) -> Bool {
  @units == amount.units and @is_rounded == amount.is_rounded
}

const digits = ascii_set("0123456789")

// Reads a number such as 12.5, -.25 or 1.5E-02, to the nearest unit with a half going away from
// zero. Returns none if the text isn't a number, or is more than `max_units`.
pub fn read_number(text: [u8], places: Places) -> Number? {
  claim if notation.amount_of(text, places) is some(amount) and amount.units.abs() <= max_units {
    result is some(number) and number.equals(amount)
  } else {
    result is none
  }

  is_negative = text.starts_with("-")
  unsigned = if is_negative or text.starts_with("+") { text[1..] } else { text }
  mantissa_size = unsigned.find_where(c => c is 'e' | 'E') else unsigned.size
  exponent = try read_exponent(unsigned[mantissa_size..])
  (whole, after_point) = unsigned[..mantissa_size].cut('.')
  fraction = after_point else whole[..0]
  if whole.size + fraction.size == 0 { return none }
  if whole.skip(0, digits) < whole.size or fraction.skip(0, digits) < fraction.size { return none }

  round(whole, fraction, whole.size + exponent + places, is_negative)
}

fn round(whole: [u8], fraction: [u8], kept_digits: Int, is_negative: Bool) -> Number? {
  spec written = whole + fraction
  spec amount = notation.rounded(written, kept_digits, is_negative)
  proved require lemmas.are_digits(written, 0, written.size)
  claim if result is some(number) { number.equals(amount) } else { amount.units.abs() > max_units }

  written_digits = whole.size + fraction.size
  var units = 0, rounds_up = false, is_rounded = false
  for at in 0..max(written_digits, kept_digits) {
    invariant 0 <= units == notation.leading(written, min(at, kept_digits))
    invariant rounds_up == (kept_digits < at and notation.digit(written, kept_digits) >= 5)
    invariant is_rounded
      == any i in 0..min(at, written.size) { i >= kept_digits and written[i] != '0' }

    proof {
      if at >= written_digits { lemmas.zeros_multiply(written, at, kept_digits) }
      if at < kept_digits { lemmas.leading_grows(written, at + 1, kept_digits) }
    }

    if at >= written_digits and units == 0 { break }  // Zero stays zero, whatever its exponent.
    digit = digit_at(whole, fraction, at)
    if at < kept_digits {
      units = units * 10 + digit
      if units > max_units { return none }
    } else {
      if at == kept_digits { rounds_up = digit >= 5 }
      if digit != 0 { is_rounded = true }
    }
  }

  if rounds_up { units += 1 }
  Number { units: try Units.of(if is_negative { -units } else { units }), is_rounded }
}

// `text` is empty, or begins with the letter E.
fn read_exponent(text: [u8]) -> i16? {
  if text.is_empty() { 0 } else { i16.of(try text[1..].to_int()) }
}

// Counts through the whole part, the fraction, and then the zeros that they leave unwritten.
fn digit_at(whole: [u8], fraction: [u8], at: Size) -> Int {
  byte = if at < whole.size { whole[at] } else { fraction.get(at - whole.size) else '0' }
  Int(byte) - '0'
}

// What a person wrote as a requirement is never rounded.
fn read_exact(text: Str, places: Places) -> Units? {
  number = try read_number(text, places)
  if number.is_rounded { none } else { number.units }
}

pub fn read_wavelength(text: Str) -> Wavelength? {
  Wavelength.of(try read_exact(text, wavelength_places))
}

pub fn read_percentage(text: Str) -> Percentage? {
  Percentage.of(try read_exact(text, reflectance_places))
}

pub type Nanometers = Decimal(3)
type Percent = Decimal(6)
pub type Tenths = Decimal(1)

pub fn nm(units: Int) -> Text { Nanometers.units(units).text().without_trailing_zeros() }
pub fn percent(units: Int) -> Text { Percent.units(units).text().without_trailing_zeros() }
pub fn tenths(units: Int) -> Text { Tenths.units(units).text().without_trailing_zeros() }
