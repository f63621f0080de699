// What the text of a spectrum's file means. The claims on reading one are stated with these. None
// of it is built, and it calls nothing that is.
import ./reader { DecimalMark }
import ./record { Record }
import ./spectrum { Spectrum }
import ./units { Reflectance, Wavelength }

// A file with decimal commas means what it would with a point in place of every comma. All that
// follows is about that text.
pub spec fn with_points(file: [u8], mark: DecimalMark) -> [u8] {
  if mark is :comma {
    file.map(c => if c == ',' { '.' } else { c })
  } else {
    file
  }
}

// The digits are surrounded by zeros that aren't written.
pub spec fn digit(digits: [u8], at: Int) -> Int {
  if 0 <= at < digits.size { Int(digits[at]) - '0' } else { 0 }
}

// The number that the first `count` digits make.
pub spec fn leading(digits: [u8], count: Int) -> Int {
  if count <= 0 { 0 } else { 10 * leading(digits, count - 1) + digit(digits, count - 1) }
}

pub spec data Amount { units: Int, is_rounded: Bool }

// Keeps some digits and rounds off the rest, with a half going away from zero.
pub spec fn rounded(digits: [u8], kept: Int, is_negative: Bool) -> Amount {
  size = leading(digits, kept) + Int(digit(digits, kept) >= 5)
  Amount {
    units: if is_negative { -size } else { size },
    is_rounded: any at in 0..digits.size { at >= kept and digits[at] != '0' },
  }
}

// `text` is empty, or begins with the letter E.
pub spec fn exponent_of(text: [u8]) -> Int? {
  if text.size == 0 { return 0 }
  exponent = try parsed_int(text[1..])
  if -32_768 <= exponent <= 32_767 { exponent } else { none }
}

// A number such as 12.5, -.25 or 1.5E-02, in units of so many decimal places.
pub spec fn amount_of(text: [u8], places: Int) -> Amount? {
  opaque

  unsigned = if text.size > 0 and text[0] is '+' | '-' { text[1..] } else { text }
  mantissa_size = unsigned.find_where(c => c is 'e' | 'E') else unsigned.size
  exponent = try exponent_of(unsigned[mantissa_size..])
  (whole, fraction) = unsigned[..mantissa_size].cut('.')
  digits = whole + (fraction else [])
  if digits.size == 0 or not every c in digits { '0' <= c <= '9' } { return none }
  rounded(digits, whole.size + exponent + places, text[0] == '-')
}

pub const punctuation = ascii_set(",;")
pub const blanks = ascii_set(" \t")
const separators = ascii_set(",; \t")

// The two cells of a trimmed line.
pub spec fn cells_of(line: [u8]) -> ([u8], [u8])? {
  opaque

  cells = line.strip_suffix(",") else line
  at = try (cells.find_in(punctuation) else cells.find_in(blanks))
  second = cells[at + 1..].trim()
  if second.find_in(punctuation) is none { (cells[..at].trim(), second) } else { none }
}

// The reading on a trimmed line, or none if it's damaged.
pub spec fn record_of(line: [u8]) -> Record? {
  opaque

  (first, second) = try cells_of(line)
  wavelength = try amount_of(first, 3)
  value = try amount_of(second, 6)
  if not 0 <= wavelength.units <= 1_000_000_000 or value.units.abs() > 1_000_000_000 { return none }
  Record {
    wavelength: i32(wavelength.units),
    value: i32(value.units),
    is_rounded: value.is_rounded,
  }
}

pub spec fn starts_with_number(line: [u8]) -> Bool {
  line.size > 0 and line[0] is '0'..='9' | '+' | '-' | '.'
}

// A trimmed line begins with a wavelength, and then a comma, a semicolon or another number.
pub spec fn resembles_reading(line: [u8]) -> Bool {
  opaque

  at = line.find_in(separators) else return false
  rest = line[at..].trim()
  amount_of(line[..at], 3) is some(wavelength)
    and wavelength.units.abs() <= 1_000_000_000
    and (starts_with_number(rest) or rest.first() is some(',' | ';'))
}

// A trimmed line that isn't a reading would be a heading at the very top, and has no CR in it.
pub spec fn could_be_footer(line: [u8]) -> Bool {
  opaque

  not line.has('\r') and not resembles_reading((line.strip_prefix("\u{feff}") else line).trim())
}

// What lies between two CRs is a reading or begins like one, even behind a byte order mark.
pub spec fn could_be_reading(part: [u8]) -> Bool {
  opaque

  line = (part.trim().strip_prefix("\u{feff}") else part).trim()
  record_of(line) is not none or resembles_reading(line)
}

// A trimmed line that isn't a reading may be left out, if it's above the first one.
pub spec fn could_be_heading(line: [u8]) -> Bool {
  opaque

  not resembles_reading(line)
    and if line.has('\r') {
      every part in line.parts('\r') { not could_be_reading(part) }
    }
}

// This is one line with its line feed, and it gives this record wherever in a file it is.
pub spec fn is_reading(line: [u8], record: Record) -> Bool {
  opaque

  line.find('\n') == line.size - 1
    and line[0] < 128  // It has no byte order mark.
    and starts_with_number(line[..line.size - 1].trim())
    and record_of(line[..line.size - 1].trim()) == record
}

pub spec data Readings { wavelengths: List<Wavelength>, values: List<Reflectance> }

pub spec fn Readings.and_then(self, record: Record) -> Readings {
  Readings { wavelengths: @wavelengths + [record.wavelength], values: @values + [record.value] }
}

// What a file's lines come to, in the order that they're written.
pub spec data Table { readings: Readings, is_rounded: Bool, has_footer: Bool, has_bad_line: Bool }

// Text with a reading below it wasn't a footer after all.
pub spec fn Table.with_record(self, record: Record) -> Table {
  Table {
    ..self,
    readings: @readings.and_then(record),
    is_rounded: @is_rounded or record.is_rounded,
    has_bad_line: @has_bad_line or @has_footer,
  }
}

// A line is only left out if it's blank, a comment, a heading above the first reading or a footer.
pub spec fn Table.with_line(self, untrimmed: [u8], is_first: Bool) -> Table {
  unmarked = if is_first { untrimmed.strip_prefix("\u{feff}") else untrimmed } else { untrimmed }
  line = unmarked.trim()
  if line.size == 0 or (line[0] == '#' and not line.has('\r')) { return self }
  if record_of(line) is some(record) { return @with_record(record) }
  if @readings.values.size == 0 and could_be_heading(line) { return self }
  if could_be_footer(line) { return Table { ..self, has_footer: true } }
  Table { ..self, has_bad_line: true }
}

pub spec fn ends_line(text: [u8]) -> Bool { text.size == 0 or text[text.size - 1] == '\n' }

// Takes in each line in turn. The last needn't have a line feed.
pub spec fn table_of(file: [u8]) -> Table {
  opaque

  decreases file.size
  claim result.readings.wavelengths.size == result.readings.values.size

  if file.size == 0 {
    readings = Readings { wavelengths: [], values: [] }
    return Table { readings, is_rounded: false, has_footer: false, has_bad_line: false }
  }

  end = file.size - Int(ends_line(file))
  start = (file[..end].find_last('\n') else -1) + 1
  table_of(file[..start]).with_line(file[start..end], start == 0)
}

// No line is damaged, and the wavelengths only rise or only fall.
pub spec fn is_sound(file: [u8]) -> Bool {
  wavelengths = table_of(file).readings.wavelengths
  not table_of(file).has_bad_line
    and ((every i in 1..wavelengths.size { wavelengths[i - 1] < wavelengths[i] })
      or every i in 1..wavelengths.size { wavelengths[i - 1] > wavelengths[i] })
}

// The file up to its last line feed. Anything after that may be part of a line that was cut off.
pub spec fn ended_lines(file: [u8]) -> [u8] { file[..(file.find_last('\n') else -1) + 1] }

// The spectrum has the readings of the file's ended lines and no others, as they're written or else
// in reverse.
pub spec fn is_spectrum_of(spectrum: Spectrum, file: [u8]) -> Bool {
  opaque

  readings = table_of(ended_lines(file)).readings
  (wavelengths, values) = (readings.wavelengths, readings.values)
  is_sound(file)
    and spectrum.is_rounded == table_of(file).is_rounded
    and spectrum.omits_last == (table_of(file).readings.values.size > values.size)
    and (spectrum.wavelengths == wavelengths and spectrum.values == values
      or spectrum.wavelengths == wavelengths.reversed() and spectrum.values == values.reversed())
}
