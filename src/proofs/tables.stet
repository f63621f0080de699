// How a file's table grows as more of the file is read.
import ../notation { Readings, Table, ends_line, is_reading, table_of }
import ../record { Record }
import ../spectrum { Spectrum }
import ./records

pub proof fn one_more_line(taken: [u8], line: [u8], has_feed: Bool) {
  require ends_line(taken), not line.has('\n'), has_feed or line.size > 0

  spec file = if has_feed { taken + line + ['\n'] } else { taken + line }
  claim table_of(file) == table_of(taken).with_line(line, taken.size == 0)
}

pub proof fn one_more_reading(taken: [u8], line: [u8], record: Record) {
  require ends_line(taken), is_reading(line, record)
  claim table_of(taken + line) == table_of(taken).with_record(record)
  claim ends_line(taken + line) and line.size > 0
}

proof fn spelled_readings(taken: [u8], text: [u8], more: Readings) {
  require ends_line(taken), not table_of(taken).has_footer
  require records.spells(text, more.wavelengths, more.values)
  decreases more.values.size

  spec was = table_of(taken)
  spec readings = Readings {
    wavelengths: was.readings.wavelengths + more.wavelengths,
    values: was.readings.values + more.values,
  }

  claim table_of(taken + text) == Table { ..was, readings }
  claim ends_line(taken + text) and (text.size == 0) == (more.values.size == 0)

  if more.values.size > 0 and text.find('\n') is some(feed) {
    record = Record { wavelength: more.wavelengths[0], value: more.values[0], is_rounded: false }
    rest = Readings { wavelengths: more.wavelengths[1..], values: more.values[1..] }
    one_more_reading(taken, text[..feed + 1], record)
    spelled_readings(taken + text[..feed + 1], text[feed + 1..], rest)
  }
}

pub proof fn more_readings(taken: [u8], text: [u8], bytes: Int, now: Readings) {
  spec was = table_of(taken)

  require ends_line(taken), not was.has_footer, records.adds(text, 0, bytes, was.readings, now)

  claim 0 <= bytes <= text.size
    and table_of(taken + text[..bytes]) == Table { ..was, readings: now }
  claim ends_line(taken + text[..bytes])
  claim (bytes == 0) == (now.values.size == was.readings.values.size)

  more = Readings {
    wavelengths: now.wavelengths[was.readings.wavelengths.size..],
    values: now.values[was.readings.values.size..],
  }

  spelled_readings(taken, text[..bytes], more)
}

// No later line can mend a file.
pub proof fn damage_stays(taken: [u8], file: [u8]) {
  claim if ends_line(taken) and taken.is_prefix_of(file) and notation.is_sound(file) {
    notation.is_sound(taken)
  }
}

// No later line can change a reading.
proof fn readings_stay(taken: [u8], file: [u8]) {
  require ends_line(taken), taken.is_prefix_of(file)
  decreases file.size
  claim table_of(taken).readings.wavelengths.is_prefix_of(table_of(file).readings.wavelengths)
  claim table_of(taken).readings.values.is_prefix_of(table_of(file).readings.values)
}

// Wherever a file is cut short, what's left gives only the first of the whole file's readings.
pub proof fn cutting_invents_no_reading(spectrum: Spectrum, left: [u8], file: [u8]) {
  require left.is_prefix_of(file), notation.is_spectrum_of(spectrum, left)

  spec (wavelengths, values) = (table_of(file).readings.wavelengths, table_of(file).readings.values)
  claim spectrum.wavelengths.is_prefix_of(wavelengths) and spectrum.values.is_prefix_of(values)
    or spectrum.wavelengths.reversed().is_prefix_of(wavelengths)
      and spectrum.values.reversed().is_prefix_of(values)

  readings_stay(notation.ended_lines(left), file)
}

// Each line of a footer leaves the spectrum as it was, with or without a line feed.
pub proof fn footer_changes_nothing(spectrum: Spectrum, file: [u8], line: [u8]) {
  require notation.is_spectrum_of(spectrum, file), ends_line(file), file.size > 0
  require not line.has('\n'), notation.record_of(line.trim()) is none
  require notation.could_be_footer(line.trim()), spectrum.values.size > 0
  claim notation.is_spectrum_of(spectrum, file + line + ['\n'])
  claim notation.is_spectrum_of(spectrum, file + line)

  one_more_line(file, line, true)
  if line.size > 0 { one_more_line(file, line, false) }
}

// Whatever is above or below a line that spells a reading, a spectrum of that file has the reading.
pub proof fn no_reading_is_hidden(
  spectrum: Spectrum,
  above: [u8],
  line: [u8],
  record: Record,
  file: [u8],
) {
  require ends_line(above), is_reading(line, record), (above + line).is_prefix_of(file)
  require notation.is_spectrum_of(spectrum, file)
  claim any i in 0..spectrum.values.size {
    spectrum.wavelengths[i] == record.wavelength and spectrum.values[i] == record.value
  }

  one_more_reading(above, line, record)
  readings_stay(above + line, notation.ended_lines(file))
}

// Wherever a line has a reading before or behind a lone CR, the line is read as one reading or the
// file is damaged. It's never left out.
pub proof fn no_reading_is_behind_a_cr(above: [u8], line: [u8], part: [u8], file: [u8]) {
  spec text = (if above.size == 0 { line.strip_prefix("\u{feff}") else line } else { line }).trim()

  require ends_line(above), not line.has('\n')
  require file == above + line or (above + line + ['\n']).is_prefix_of(file)
  require text.has('\r'), text.parts('\r').has(part), notation.record_of(part.trim()) is not none

  claim notation.record_of(text) is not none or not notation.is_sound(file)

  one_more_line(above, line, file != above + line)
  damage_stays(above + line + ['\n'], file)
}
