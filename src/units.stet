// Wavelengths and reflectances are whole numbers of small units. So sums are exact in any order,
// and a figure that sits right on a limit isn't pushed over it by binary rounding.

pub const wavelength_places = 3   // A wavelength counts thousandths of a nanometer.
pub const reflectance_places = 6  // A reflectance counts millionths of a percent.
pub const full_reflection = 100_000_000

// Up to this many units, the sum of two numbers still fits in a 32-bit vector lane.
pub const max_units = 1_000_000_000

pub type Units = i32 where -max_units <= it <= max_units
pub type Wavelength = i32 where 0 <= it <= max_units

// As an instrument reports it. Noise and faults can take it below 0% or above 100%.
pub type Reflectance = Units

// From 0% to 100%, as a limit or an uncertainty is.
pub type Percentage = i32 where 0 <= it <= full_reflection

pub type Places = Int where 0 <= it <= reflectance_places
pub data Number { units: Units, is_rounded: Bool }

const digits = ascii_set("0123456789")

// Reads a number such as 12.5, -.25 or 1.5E-02, to the nearest unit with a half going away from
// zero. Returns none if the text isn't a number, or is more than `max_units`.
pub fn read_number(text: [u8], places: Places) -> Number? {
  is_negative = text.starts_with("-")
  unsigned = if is_negative or text.starts_with("+") { text[1..] } else { text }
  mantissa_size = unsigned.find_where(c => c is 'e' | 'E') else unsigned.size
  exponent = try read_exponent(unsigned[mantissa_size..])
  (whole, after_point) = unsigned[..mantissa_size].cut('.')
  fraction = after_point else whole[..0]
  if whole.size + fraction.size == 0 { return none }
  if whole.skip(0, digits) < whole.size or fraction.skip(0, digits) < fraction.size { return none }

  kept_digits = whole.size + exponent + places
  written_digits = whole.size + fraction.size
  var units = 0, rounds_up = false, is_rounded = false
  for at in 0..max(written_digits, kept_digits) {
    if at >= written_digits and units == 0 { break }  // Zero stays zero, whatever its exponent.
    digit = digit_at(whole, fraction, at)
    if at < kept_digits {
      units = units * 10 + digit
      if units > max_units { return none }
    } else {
      if at == kept_digits { rounds_up = digit >= 5 }
      if digit != 0 { is_rounded = true }
    }
  }

  if rounds_up { units += 1 }
  Number { units: try Units.of(if is_negative { -units } else { units }), is_rounded }
}

// `text` is empty, or begins with the letter E.
fn read_exponent(text: [u8]) -> i16? {
  if text.is_empty() { 0 } else { i16.of(try text[1..].to_int()) }
}

// Counts through the whole part, the fraction, and then the zeros that they leave unwritten.
fn digit_at(whole: [u8], fraction: [u8], at: Size) -> Int {
  byte = if at < whole.size { whole[at] } else { fraction.get(at - whole.size) else '0' }
  Int(byte) - '0'
}

// What a person wrote as a requirement is never rounded.
fn read_exact(text: Str, places: Places) -> Units? {
  number = try read_number(text, places)
  if number.is_rounded { none } else { number.units }
}

pub fn read_wavelength(text: Str) -> Wavelength? {
  Wavelength.of(try read_exact(text, wavelength_places))
}

pub fn read_percentage(text: Str) -> Percentage? {
  Percentage.of(try read_exact(text, reflectance_places))
}

pub type Nanometers = Decimal(3)
type Percent = Decimal(6)

pub fn nm(units: Int) -> Text { Nanometers.units(units).text().without_trailing_zeros() }
pub fn percent(units: Int) -> Text { Percent.units(units).text().without_trailing_zeros() }
