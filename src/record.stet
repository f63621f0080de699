// One line of a spectrum's file.
import ./notation
import ./units { Reflectance, Wavelength }

pub table Fault   | message: Str {
  not_two_columns | "expected a wavelength and a reflectance"
  bad_wavelength  | "the wavelength isn't a number from 0 to 1000000"
  bad_reflectance | "the reflectance isn't a number from -1000 to 1000"
  out_of_order    | "the wavelength is repeated or out of order"
}

pub data Record { wavelength: Wavelength, value: Reflectance, is_rounded: Bool }

const punctuation = ascii_set(",;")
const blanks = ascii_set(" \t")
const separators = ascii_set(",; \t")

pub const byte_order_mark = "\u{feff}"

// Blank lines and comments can be anywhere, but headings only above the first reading.
pub fn read_unless_ignored(line: [u8], is_at_top: Bool) -> Record? {
  // A comment with a CR in it could be hiding a reading.
  if line.is_empty() or (line[0] == '#' and not line.has('\r')) { return none }
  read(line) catch fault {
    if is_at_top and could_be_heading(line) { return none }
    fail fault
  }
}

// Whether a line that can't be read may be left out, if it's above the first reading. A whole scan
// whose lines end with CR alone is one line here.
fn could_be_heading(line: [u8]) -> Bool {
  claim result == notation.could_be_heading(line)

  not resembles_reading(line) and not (line.has('\r') and line.split('\r').any(could_be_reading))
}

fn could_be_reading(part: [u8]) -> Bool {
  claim result == notation.could_be_reading(part)

  line = (part.trim().strip_prefix(byte_order_mark) else part).trim()
  _ = read(line) catch _ { return resembles_reading(line) }
  true
}

// Whether a line that can't be read may be left out, so long as no reading comes below it. There
// could be one after a CR, or after the byte order mark of a file that was joined on.
pub fn could_be_footer(line: [u8]) -> Bool {
  claim result == notation.could_be_footer(line)

  not line.has('\r')
    and not resembles_reading((line.strip_prefix(byte_order_mark) else line).trim())
}

// Tells a damaged reading, such as 400,NaN or 400 0,5, from a heading, such as 45 deg or a date.
fn resembles_reading(line: [u8]) -> Bool {
  claim result == notation.resembles_reading(line)

  at = line.find_in(separators) else return false
  units.read_number(line[..at], units.wavelength_places) is not none
    and line[at..].trim().first() is some(',' | ';' | '0'..='9' | '+' | '-' | '.')
}

// This is the rule for a line, once it's trimmed. The faster ways to read one only take lines that
// they're sure of, and leave the rest to it.
pub fn read(line: [u8]) -> Record {
  claim if succeeds { notation.record_of(line) == result } else { notation.record_of(line) is none }

  cells = line.strip_suffix(",") else line  // Some instruments end each line with a comma.
  at = cells.find_in(punctuation) else cells.find_in(blanks) else fail Fault.not_two_columns
  second = cells[at + 1..].trim()
  if second.find_in(punctuation) is not none { fail Fault.not_two_columns }

  position =
    units.read_number(cells[..at].trim(), units.wavelength_places) else fail Fault.bad_wavelength
  wavelength = Wavelength.of(position.units) else fail Fault.bad_wavelength
  value = units.read_number(second, units.reflectance_places) else fail Fault.bad_reflectance
  Record { wavelength, value: value.units, is_rounded: value.is_rounded }
}
