// Which lines of a spectrum's file are read, which are left out, and which are damage.
import ./notation
import ./record { Fault, Record }
import ./units

// All that the rules need to know of the lines above.
pub data Place {
  is_first_line: Bool,
  is_below_reading: Bool,
  footer: Fault?,  // why the footer's first line isn't a reading, if one has begun
}

pub type Kind =
  | reading(Record)
  | ignored        // a blank line, a comment or a heading
  | footer(Fault)  // It's left out, unless a later line turns out to be damage.
  | damaged(Fault)

pub fn kind_of(untrimmed: [u8], place: Place) -> Kind {
  line = if place.is_first_line { unmarked(untrimmed) } else { untrimmed.trim() }

  // These can be anywhere. But a comment with a CR in it could be hiding a reading.
  if line.is_empty() or (line[0] == '#' and not line.has('\r')) { return :ignored }

  found = record.read(line) catch fault {
    if not place.is_below_reading and could_be_heading(line) { return :ignored }
    return if could_be_footer(line) { :footer(fault) } else { :damaged(fault) }
  }

  // Text with a reading below it wasn't a footer after all.
  if place.footer is some(fault) { :damaged(fault) } else { :reading(found) }
}

// A whole scan whose lines end with CR alone is one line here, and mustn't pass for a heading.
fn could_be_heading(line: [u8]) -> Bool {
  claim result == notation.could_be_heading(line)

  not resembles_reading(line) and not (line.has('\r') and line.split('\r').any(could_be_reading))
}

// There could be a reading after a CR, or after the byte order mark of a file that was joined on.
fn could_be_footer(line: [u8]) -> Bool {
  claim result == notation.could_be_footer(line)

  not line.has('\r') and not resembles_reading(unmarked(line))
}

// `part` is what lies between two CRs.
fn could_be_reading(part: [u8]) -> Bool {
  claim result == notation.could_be_reading(part)

  line = unmarked(part.trim())
  _ = record.read(line) catch _ { return resembles_reading(line) }
  true
}

const separators = ascii_set(",; \t")

// Tells a damaged reading, such as 400,NaN or 400 0,5, from a heading, such as 45 deg or a date.
fn resembles_reading(line: [u8]) -> Bool {
  claim result == notation.resembles_reading(line)

  at = line.find_in(separators) else return false
  units.read_number(line[..at], units.wavelength_places) is not none
    and line[at..].trim().first() is some(',' | ';' | '0'..='9' | '+' | '-' | '.')
}

// Drops a byte order mark from the very start, and trims what's left.
fn unmarked(text: [u8]) -> [u8] { (text.strip_prefix("\u{feff}") else text).trim() }
