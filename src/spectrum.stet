// One sample piece's readings, and the two-column file that an instrument writes them in.
import ./scan { Summary }
import ./units { Reflectance, Wavelength }

// A block's last reading is also the next block's first, so that no gap falls between two blocks.
const gaps_per_block = 256

// The columns are separate lists, so that vectors can be loaded straight from them.
pub type Spectrum {
  pub readonly wavelengths: List<Wavelength>,
  pub readonly values: List<Reflectance>,
  pub readonly is_rounded: Bool,  // whether the file had more digits than a Reflectance keeps
  blocks: List<Summary>,          // so that bands and shifts needn't scan the same readings again
}
  where values.size == wavelengths.size,
    every i in 1..wavelengths.size { wavelengths[i - 1] < wavelengths[i] }

pub fn Spectrum.new(
  take wavelengths: List<Wavelength>,
  take values: List<Reflectance>,
  is_rounded: Bool = false,
) -> Spectrum {
  blocks = List.filled_by(max(values.size - 1, 0) / gaps_per_block, block => {
    first = block * gaps_per_block
    end = first + gaps_per_block + 1
    scan.summarize(wavelengths[first..end], values[first..end])
  })

  Spectrum { wavelengths, values, is_rounded, blocks }
}

fn Spectrum.scan_through(self, first: Int, end: Int) -> Summary {
  scan.summarize(@wavelengths[first..end], @values[first..end])
}

// Scans only the readings that aren't in a whole block.
pub fn Spectrum.summarize(self, first: Int, end: Int) -> Summary {
  require 0 <= first < end <= @values.size
  tested claim result == @scan_through(first, end)

  first_block = first.ceil_div(gaps_per_block)
  end_block = (end - 1) / gaps_per_block
  if first_block >= end_block { return @scan_through(first, end) }

  var summary = @scan_through(first, first_block * gaps_per_block + 1)
  for block in @blocks[first_block..end_block] { summary = scan.join(summary, block) }
  scan.join(summary, @scan_through(end_block * gaps_per_block, end))
}

pub table Fault   | message: Str {
  not_two_columns | "expected a wavelength and a reflectance"
  bad_wavelength  | "the wavelength isn't a number from 0 to 1000000"
  bad_reflectance | "the reflectance isn't a number from -1000 to 1000"
  out_of_order    | "the wavelength is repeated or out of order"
}

pub data Damage { line_number: Int, fault: Fault }

data Row { wavelength: Wavelength, value: Reflectance, is_rounded: Bool }

const byte_order_mark = "\u{feff}"
const number_start = ascii_set("0123456789+-.")
const punctuation = ascii_set(",;")
const blanks = ascii_set(" \t")

// One bad line spoils the whole file, since the reading that it hides could be the worst one.
pub fn parse(file: [u8]) -> Spectrum {
  text = file.strip_prefix(byte_order_mark) else file
  var wavelengths = List<Wavelength>(), values = List<Reflectance>()
  var is_rounded = false, line_number = 0
  for untrimmed in text.split('\n') {
    line_number += 1
    line = untrimmed.trim()
    if is_ignored(line, is_at_top: values.is_empty()) { continue }

    row = read_row(line) catch fault { fail Damage { line_number, fault } }
    if not keeps_direction(wavelengths, row.wavelength) {
      fail Damage { line_number, fault: :out_of_order }
    }

    wavelengths.push(row.wavelength)
    values.push(row.value)
    if row.is_rounded { is_rounded = true }
  }

  // Many instruments scan from long wavelengths to short ones.
  if wavelengths.size > 1 and wavelengths[0] > wavelengths[1] {
    wavelengths.reverse()
    values.reverse()
  }

  Spectrum(wavelengths, values, is_rounded)
}

// Blank lines and comments can be anywhere, but headings only above the first reading.
fn is_ignored(line: [u8], is_at_top: Bool) -> Bool {
  first = line.first() else return true
  first == '#' or (is_at_top and not number_start.has(first))
}

fn keeps_direction(earlier: [Wavelength], next: Wavelength) -> Bool {
  last = earlier.last() else return true
  if earlier.size == 1 {
    next != last
  } else if earlier[0] < last {
    last < next
  } else {
    next < last
  }
}

fn read_row(line: [u8]) -> Row {
  cells = line.strip_suffix(",") else line  // Some instruments end each line with a comma.
  at = cells.find_in(punctuation) else cells.find_in(blanks) else fail Fault.not_two_columns
  second = cells[at + 1..].trim()
  if second.find_in(punctuation) is not none { fail Fault.not_two_columns }

  position =
    units.read_number(cells[..at].trim(), units.wavelength_places) else fail Fault.bad_wavelength
  wavelength = Wavelength.of(position.units) else fail Fault.bad_wavelength
  value = units.read_number(second, units.reflectance_places) else fail Fault.bad_reflectance
  Row { wavelength, value: value.units, is_rounded: value.is_rounded }
}
