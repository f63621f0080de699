// Random lines in the styles that instruments write, and random damage to them.
import random

pub type Notation = fixed(places: Int) | shortest | exponent

pub data Style {
  wavelength: Notation,
  value: Notation,
  width: Size,  // that each number is padded to
  separator: Text,
  ending: Text,
}

const separators: List<Text> = [",", ",", ";", " ", "\t", ", ", " ; "]
const endings: List<Text> = ["\n", "\n", "\r\n", ",\n", " \n", ",\r\n"]

pub fn any_style(edit rng: random.Rng) -> Style {
  Style {
    wavelength: any_notation(edit rng, 3),
    value: any_notation(edit rng, 6),
    width: Size(if rng.below(4) == 0 { rng.below(18) } else { 0 }),
    separator: separators[rng.below(separators.size)],
    ending: endings[rng.below(endings.size)],
  }
}

fn any_notation(edit rng: random.Rng, places: Int) -> Notation {
  match rng.below(10) {
    0 => :shortest
    1 => :exponent
    2 => :fixed(places + 1 + rng.below(12))
    else => :fixed(rng.below(places + 1))
  }
}

// A percentage, with any number of digits, that's sometimes negative or out of range.
pub fn any_value(edit rng: random.Rng) -> F64 { (rng.float() - 0.1) * 10.0.powi(rng.below(6) - 1) }

// The wavelength is in thousandths of a nanometer.
pub fn line_in(style: Style, wavelength: Int, value: F64) -> List<u8> {
  first = written(style.wavelength, F64(wavelength) / 1000.0).pad_start(style.width)
  second = written(style.value, value).pad_start(style.width)
  concat([first, style.separator, second, style.ending])
}

fn written(notation: Notation, number: F64) -> Text {
  match notation {
    :fixed(places) => number.to_fixed(places)
    :shortest => "{number}"
    :exponent => "{(number / 100.0).to_fixed(6)}E+02"
  }
}

// The last few are next to a digit, or differ from one in a single bit.
const stray_bytes = "0159.,; \t\r\n+-eE#/:p\u{10}\u{b0}"

// Changes, adds or removes one byte.
pub fn spoil(edit rng: random.Rng, edit text: List<u8>) {
  if text.is_empty() { return }
  at = rng.below(text.size)
  byte = stray_bytes[rng.below(stray_bytes.size)]
  match rng.below(4) {
    0 => text.insert(at, byte)
    1 => { _ = text.remove(at) }
    else => text[at] = byte
  }
}

// Up to 200 readings in one style, which rise or fall. About half of these files are damaged.
pub fn any_file(edit rng: random.Rng) -> List<u8> {
  var file = List<u8>()
  if rng.below(4) == 0 { file.extend("\u{feff}") }
  if rng.below(2) == 0 { file.extend("nm,%R\n") }

  style = any_style(edit rng)
  direction = if rng.below(2) == 0 { 1 } else { -1 }
  level = any_value(edit rng) / 20.0
  var wavelength = [450_000, 1_000_000, 100_000_000][rng.below(3)]
  for _ in 0..rng.below(200) {
    if rng.below(600) > 0 { wavelength += direction * (1000 + rng.below(1000)) }
    if rng.below(100) == 0 {
      file.extend(if rng.below(2) == 0 { "\n" } else { "# note\n" })
    }

    file.extend(line_in(style, wavelength, level * (1.0 + rng.float() / 4.0)))
  }

  if rng.below(4) == 0 { file.extend(any_footer(edit rng)) }
  for _ in 0..rng.below(3) { spoil(edit rng, edit file) }
  if rng.below(4) == 0 { _ = file.pop() }
  file
}

const titles: List<Text> = ["nm,%R", "=====", "-----", "...", "+/- 0.02", "1st surface", "°C 21"]

// A line that an instrument or its operator might put above the readings.
pub fn any_heading(edit rng: random.Rng) -> Text {
  (year, month, day) = (2000 + rng.below(40), 1 + rng.below(12), 1 + rng.below(28))
  time = "{rng.below(24)}:{rng.below(60).zero_pad(2)}"
  gap = separators[rng.below(separators.size)]
  match rng.below(8) {
    0 => "{year}-{month.zero_pad(2)}-{day.zero_pad(2)}{gap}{time}"
    1 => "{day}.{month}.{year}{gap}{time}"
    2 => "{month}/{day}/{year}{gap}{rng.below(100)}"
    3 => "{day} Jan {year}"
    4 => "{rng.below(5000)}"
    5 => "{any_value(edit rng).to_fixed(1)} nm slit"
    6 => "{rng.below(90)}°{gap}{rng.below(100)}"
    else => titles[rng.below(titles.size)]
  }
}

// Lines that could be headings, with some blank lines and comments after the first.
pub fn any_footer(edit rng: random.Rng) -> Text {
  ending = if rng.below(2) == 0 { "\n" } else { "\r\n" }
  var footer = ""
  for _ in 0..=rng.below(5) {
    footer.add("{any_heading(edit rng)}{ending}")
    if rng.below(4) == 0 { footer.add(ending) }
    if rng.below(4) == 0 { footer.add("# note{ending}") }
  }

  footer
}

// Every character that Unicode says ends a line, and CR LF.
const line_breaks: List<Text> = [
  "\n",
  "\r",
  "\r\n",
  "\u{b}",
  "\u{c}",
  "\u{85}",
  "\u{2028}",
  "\u{2029}",
]

// An order or a run.txt that looks the same in some editor, but for comments. Its lines may end
// with any line break.
pub fn pasted(edit rng: random.Rng, sheet: Str) -> Text {
  var text = ""
  for line in sheet.lines() {
    for part in [line, ""] {
      comment = if rng.below(2) == 0 { " # 0.85 µm …" } else { "" }
      kinds = if rng.below(4) == 0 { line_breaks.size } else { 3 }
      text.add("{part}{comment}{line_breaks[rng.below(kinds)]}")
    }
  }

  text
}
