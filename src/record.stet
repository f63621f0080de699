// The reading on one line of a spectrum's file.
import ./notation
import ./units { Reflectance, Wavelength }

pub table Fault   | message: Str {
  not_two_columns | "expected a wavelength and a reflectance"
  bad_wavelength  | "the wavelength isn't a number from 0 to 1000000"
  bad_reflectance | "the reflectance isn't a number from -1000 to 1000"
  out_of_order    | "the wavelength is repeated or out of order"
}

pub data Record { wavelength: Wavelength, value: Reflectance, is_rounded: Bool }

const punctuation = ascii_set(",;")
const blanks = ascii_set(" \t")

// This is the rule for a line, once it's trimmed. The faster ways to read one only take lines that
// they're sure of, and leave the rest to it.
pub fn read(line: [u8]) -> Record {
  claim if succeeds { notation.record_of(line) == result } else { notation.record_of(line) is none }

  cells = line.strip_suffix(",") else line  // Some instruments end each line with a comma.
  at = cells.find_in(punctuation) else cells.find_in(blanks) else fail Fault.not_two_columns
  second = cells[at + 1..].trim()
  if second.find_in(punctuation) is not none { fail Fault.not_two_columns }

  position =
    units.read_number(cells[..at].trim(), units.wavelength_places) else fail Fault.bad_wavelength
  wavelength = Wavelength.of(position.units) else fail Fault.bad_wavelength
  value = units.read_number(second, units.reflectance_places) else fail Fault.bad_reflectance
  Record { wavelength, value: value.units, is_rounded: value.is_rounded }
}
