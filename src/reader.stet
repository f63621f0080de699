// Reads the two-column file that an instrument writes a spectrum in.
import ./row { Fault }
import ./spectrum { Spectrum }
import ./units { Reflectance, Wavelength }

pub data Damage { line_number: Int, fault: Fault }

const byte_order_mark = "\u{feff}"

// One bad line spoils the whole file, since the reading that it hides could be the worst one.
pub fn parse(file: [u8]) -> Spectrum {
  text = file.strip_prefix(byte_order_mark) else file
  var wavelengths = List<Wavelength>(), values = List<Reflectance>()
  var is_rounded = false, line_number = 0, at: Size = 0
  while at < text.size {
    line_number += 1
    found = if row.read_first(text[at..]) is some((first, size)) {
      at += size
      first
    } else {
      (untrimmed, _) = text[at..].cut('\n')
      at += untrimmed.size + 1
      line = untrimmed.trim()
      if row.is_ignored(line, is_at_top: values.is_empty()) { continue }
      row.read(line) catch fault { fail Damage { line_number, fault } }
    }

    if not keeps_direction(wavelengths, found.wavelength) {
      fail Damage { line_number, fault: :out_of_order }
    }

    wavelengths.push(found.wavelength)
    values.push(found.value)
    if found.is_rounded { is_rounded = true }
  }

  // Many instruments scan from long wavelengths to short ones.
  if wavelengths.size > 1 and wavelengths[0] > wavelengths[1] {
    wavelengths.reverse()
    values.reverse()
  }

  Spectrum(wavelengths, values, is_rounded)
}

fn keeps_direction(earlier: [Wavelength], next: Wavelength) -> Bool {
  last = earlier.last() else return true
  if earlier.size == 1 {
    next != last
  } else if earlier[0] < last {
    last < next
  } else {
    next < last
  }
}
