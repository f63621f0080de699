import random
import ./samples

// The plain version only asks whether one line is a reading, or is blank, a comment or a heading.
// It has its own rules for footers and for the byte order mark.
fn read_unless_ignored(line: [u8], is_at_top: Bool) -> Record? {
  place = Place { is_first_line: false, is_below_reading: not is_at_top, footer: none }
  match line_rules.kind_of(line, place) {
    :reading(found) => found
    :ignored => none
    :footer(fault) | :damaged(fault) => fail fault
  }
}

// The plain version, which takes the whole file and checks each line as it comes.
fn plain_parse(file: [u8]) -> Spectrum {
  text = file.strip_prefix("\u{feff}") else file
  var wavelengths = List<Wavelength>(), values = List<Reflectance>()
  var is_rounded = false, last_reading_line = 0
  lines = text.split('\n').list()
  for at, untrimmed in lines {
    line_number = at + 1
    reading = read_unless_ignored(untrimmed.trim(), is_at_top: values.is_empty()) catch fault {
      if lines[at..].all(suits_a_footer) { break }
      fail Damage { line_number, fault }
    }

    found = reading else continue
    if not keeps_direction(wavelengths, found.wavelength) {
      fail Damage { line_number, fault: :out_of_order }
    }

    wavelengths.push(found.wavelength)
    values.push(found.value)
    if found.is_rounded { is_rounded = true }
    last_reading_line = line_number
  }

  omits_last = last_reading_line == lines.size
  if omits_last {
    _ = wavelengths.pop()
    _ = values.pop()
  }

  if wavelengths.size > 1 and wavelengths[0] > wavelengths[1] {
    wavelengths.reverse()
    values.reverse()
  }

  Spectrum(wavelengths, values, is_rounded, omits_last)
}

// It has no CR in the middle, and would be left out if it were a file's first line.
fn suits_a_footer(untrimmed: [u8]) -> Bool {
  line = untrimmed.trim()
  unmarked = (line.strip_prefix("\u{feff}") else line).trim()
  found = read_unless_ignored(unmarked, is_at_top: true) catch _ { return false }
  found is none and not line.has('\r')
}

fn keeps_direction(earlier: [Wavelength], next: Wavelength) -> Bool {
  last = earlier.last() else return true
  if earlier.size == 1 {
    next != last
  } else if earlier[0] < last {
    last < next
  } else {
    next < last
  }
}

fn parse_in_chunks(file: [u8], edit rng: random.Rng) -> Spectrum {
  var readings = Reader(file.size), at = 0
  loop {
    end = min(at + rng.below(if rng.below(2) == 0 { 40 } else { 3000 }), file.size)
    at += readings.add(file[at..end], is_last: end == file.size)
    if end == file.size { return readings.finish() }
  }
}

type Outcome = sound(Spectrum) | damaged(Damage)

fn outcome(read: fn() -> Spectrum fails Damage) -> Outcome {
  :sound(read() catch damage { return :damaged(damage) })
}

test "a file reads as it does plainly, wherever it's cut into chunks" (seed: u64) {
  var rng = random.new(seed)
  file = samples.any_file(edit rng)
  expected = outcome(() => plain_parse(file))
  expect outcome(() => parse(file)) == expected
  expect outcome(() => parse_in_chunks(file, edit rng)) == expected
}

test "a file that's cut short has no reading that the whole file lacks" (seed: u64) {
  var rng = random.new(seed)
  file = samples.any_file(edit rng)
  :sound(whole) = outcome(() => parse(file)) else return
  for _ in 0..20 {
    :sound(part) = outcome(() => parse(file[..rng.below(file.size + 1)])) else continue
    for i, wavelength in part.wavelengths {
      expect whole.wavelengths.find(wavelength).map(at => whole.values[at]) == part.values[i]
    }
  }
}

test "headings make no difference to a file's readings" (seed: u64) {
  var rng = random.new(seed)
  file = samples.any_file(edit rng)
  :sound(plain) = outcome(() => parse(file)) else return
  headings = List.filled_by(1 + rng.below(5), _ => "{samples.any_heading(edit rng)}\n").join("")
  expect parse(concat([headings, file.strip_prefix("\u{feff}") else file])) == plain
}

// A sound file that ends with a reading and its line ending, and so has no footer yet.
fn any_whole_scan(edit rng: random.Rng) -> (List<u8>, Spectrum) {
  loop {
    file = samples.any_file(edit rng)
    :sound(scanned) = outcome(() => parse(file)) else continue
    unended = file.strip_suffix("\n") else continue
    if parse(unended).omits_last { return (file, scanned) }
  }
}

test "a footer makes no difference to the readings, with or without a line ending" (seed: u64) {
  var rng = random.new(seed)
  (scan_text, plain) = any_whole_scan(edit rng)
  file = concat([scan_text, samples.any_footer(edit rng)])
  expect parse(file) == plain
  expect parse(file.trim_end()) == plain
  expect parse_in_chunks(file, edit rng) == plain
}

test "a footer hides nothing below it, and its first line is then the damage" (seed: u64) {
  var rng = random.new(seed)
  (scan_text, _) = any_whole_scan(edit rng)
  (second_scan, _) = any_whole_scan(edit rng)
  below = each("9,1\n", "9,1", "9,NaN\n", "9,NaN", "End\r9,1\n", "# end\r9,1", "\u{feff}9,1\n")
  footer = samples.any_footer(edit rng)
  line_number = scan_text.count(byte => byte == '\n') + 1
  for rest in [copy below.bytes, second_scan] {
    file = concat([scan_text, footer, rest])
    expect outcome(() => parse(file)) is :damaged(damage) and damage.line_number == line_number
    expect outcome(() => parse_in_chunks(file, edit rng)) == outcome(() => parse(file))
  }
}

test "a lone CR never hides a reading that's between two others" (seed: u64) {
  var rng = random.new(seed)
  var file = samples.any_file(edit rng)
  :sound(whole) = outcome(() => parse(file)) else return
  for at in 0..file.size {
    if file[at] != '\n' { continue }
    file[at] = '\r'
    if outcome(() => parse(file)) is :sound(part) and part.wavelengths.first() is some(first) {
      start = whole.wavelengths.find(first) else panic("a reading was invented")
      expect part.wavelengths == whole.wavelengths[start..start + part.wavelengths.size]
    }

    file[at] = '\n'
  }
}

test "whichever lines end with a lone CR, a file keeps every reading or is damaged" (seed: u64) {
  var rng = random.new(seed)
  (scan_text, whole) = any_whole_scan(edit rng)
  above = if rng.below(2) == 0 { samples.any_footer(edit rng) } else { "# first try\n" }
  file = concat([above, scan_text.strip_prefix("\u{feff}") else scan_text])

  // The CRs stop at each line in turn, as when a scan with LF was joined on.
  var mixed = copy file
  for at in 0..file.size - 1 {
    if file[at] != '\n' or rng.below(8) == 0 { continue }
    mixed[at] = '\r'
    if outcome(() => parse(mixed)) is :sound(part) { expect part == whole }
  }
}

test "the sample files include sound ones, and each kind of damage" {
  var rng = random.new(1)
  outcomes = List.filled_by(200, _ => outcome(() => plain_parse(samples.any_file(edit rng))))
  expect outcomes.count(found => found is :sound(_)) >= 50
  expect Fault.all.all(fault => outcomes.any(found => found is :damaged(d) and d.fault == fault))
}

test "files from different instruments read alike" {
  file = each(
    "400,0.5\n400.5,12\n410,-0.01\n",
    "410,-0.01\n400.5,12\n400,0.5\n# end",
    "\u{feff}400;0.5\r\n400.5;12\r\n410;-0.01\r\n",
    "Sample 7\nnm,%R,\n400,0.5,\n400.5,12,\n410,-0.01,\n",
    "  400 \t 5E-1\n\n# lamp change\n400.5 1.2e1\n410 , -.01\n",
  )
  expect parse(file) == Spectrum([400_000, 400_500, 410_000], [500_000, 12_000_000, -10_000])
}

test "a last reading with no line ending is left out, whichever way the scan runs" {
  file = each("400,1\n401,2\n402,3", "401,2\n400,1\n399,3")
  expect parse(file) == Spectrum([400_000, 401_000], [1_000_000, 2_000_000], omits_last: true)
}

test "a file may have no readings" { expect parse(each("", "nm,%R\n")).values.is_empty() }

test "rounding a reflectance is remembered" {
  expect parse("400,0.5000004\n401,1\n").is_rounded
  expect not parse("400,0.5000000\n401,1\n").is_rounded
}

test "a damaged line is named" {
  (line, fault) = each(
    ("402", Fault.not_two_columns),
    ("402,", Fault.not_two_columns),
    ("402,0,45", Fault.not_two_columns),
    ("402,5;0,45", Fault.not_two_columns),
    ("nm,%R", Fault.bad_wavelength),
    ("-402,1", Fault.bad_wavelength),
    ("402,NaN", Fault.bad_reflectance),
    ("402 1 2", Fault.bad_reflectance),
    ("402,9999", Fault.bad_reflectance),
    ("401,1", Fault.out_of_order),
    ("400.5,1", Fault.out_of_order),
  )
  expect parse("nm,%R\n400,1\n401,1\n{line}\n403,1\n") fails Damage { line_number: 4, fault }
}

test "a damaged first reading isn't taken for a heading" {
  line = each("400,NaN", "400 , NaN", "400;0,45", "400 0,45", "400,", "400,9999", "400 1 2", "-4,1")
  expect parse("nm,%R\n{line}\n401,1\n") fails Damage { line_number: 2, .. }
}

test "a heading or a comment is damage if a part between CRs begins like a reading" {
  start = each("nm,%R", "# first try")
  part = each("399,9", " 399 9 ", "399,NaN", "399,", "\u{feff}399,9", "399\u{c},9")
  line = each("{start}\r{part}", "{start}\r{part}\r\rnm,%R\r")
  expect parse("Sample 7\n{line}\n400,1\n") fails Damage { line_number: 2, .. }
}

test "other headings with a CR are left out" {
  heading = each("Sample 7\rnm,%R", "# 399,9\r# 398,9", "2048\r45 deg\r\r2027-01-07 14:32")
  expect parse("{heading}\n400,1\n") == parse("400,1\n")
}

test "zero bytes, as a crash may leave, aren't a reading" {
  zeros = List.filled(each(16, 31, 600), u8(0))
  file = concat(["402,1\n401,1\n", zeros, "\n", zeros])
  expect parse(file) == parse("402,1\n401,1\n")
  expect parse(concat([file, "\n400,1\n"])) fails Damage { line_number: 3, fault: :not_two_columns }
}

test "a falling scan can't turn back, or start with a repeat" {
  expect parse("402,1\n400,1\n401,1\n") fails Damage { line_number: 3, fault: :out_of_order }
  expect parse("402,1\n402,1\n") fails Damage { line_number: 2, fault: :out_of_order }
}

test "readings come back as they were written" (steps: [(u16, Reflectance)], is_falling: Bool) {
  var wavelengths = List<Wavelength>(), lines = List<Text>()
  for (step, value) in steps {
    wavelength = Wavelength((wavelengths.last() else 0) + 1 + i32(step))
    wavelengths.push(wavelength)
    lines.push("{units.nm(wavelength)},{units.percent(value)}\n")
  }

  if is_falling { lines.reverse() }
  expect parse(lines.join("")) == Spectrum(wavelengths, steps.map(step => step.1))
}
