// Reads lines with vectors, by knowing which columns their digits are in. Most instruments write
// line after line with one layout, and the rest use only a few.
import masks
import ./batch
import ./units { Reflectance, Wavelength }

pub const max_width = 32  // bytes in a line

type Width = Int where 1 <= it <= max_width

// Sixteen columns of a line. A byte suits its column if its XOR with `pattern` is at most `most`,
// and that XOR is then a digit's value, or 0 for any other byte of the line.
data Columns {
  pattern: [u8; 16] = [0; 16],
  most: [u8; 16] = [255; 16],  // Past the end of the line, any byte will do.
  // The columns that hold the wavelength's 8 digits, in its units, and then the reflectance's. For
  // a digit that isn't here, it's a column that gives 0.
  sources: [u8; 16] = [0; 16],
}

// The lines that differ from one good line only in their digits.
type Layout { width: Width, halves: [Columns; 2] }

const numeral = ascii_set("0123456789.")
const unsupported = ascii_set("-eE")

// `line` has to be one that `row.read` accepts, and its line feed. Returns none if it's too long,
// or a number is negative, has an exponent, needs rounding or has more than 8 digits in its units.
fn of_line(line: [u8]) -> Layout? {
  width = try Width.of(line.size)
  if line.find_in(unsupported) is not none { return none }

  var halves = [Columns {}; 2]
  for at, byte in line {
    halves[at / 16].pattern[at % 16] = byte
    halves[at / 16].most[at % 16] = 0
  }

  var columns: [Int?; 16] = [none; 16], end: Size = 0
  for number, places in [units.wavelength_places, units.reflectance_places] {
    start = end + try line[end..].find_in(numeral)
    end = line.skip(start, numeral)
    point = start + line[start..end].find_or_end('.')
    for at in start..end {
      power = places + point - at - Int(at < point)
      if at != point and 0 <= power < 8 {
        columns[8 * number + 7 - power] = at
        halves[at / 16].pattern[at % 16] = '0'
        halves[at / 16].most[at % 16] = 9
      } else if line[at] is '1'..='9' {
        return none
      }
    }
  }

  for index, edit half in halves {
    zero = half.most.find(0) else continue
    for digit, column in columns {
      half.sources[digit] = u8(if column is some(at) and at / 16 == index { at % 16 } else { zero })
    }
  }

  Layout { width, halves }
}

const slot_count = 64

// The layouts that a file has had. A line finds its own by where it has bytes that aren't digits.
pub type Layouts { slots: List<Layout?> } where slots.size == slot_count

pub fn Layouts.new() -> Layouts { Layouts { slots: List.filled(slot_count, none) } }

// `line` has to be one that `row.read` accepts, and its line feed.
pub fn Layouts.learn(edit self, line: [u8]) {
  layout = of_line(line) else return
  @slots[slot_of(masks.bitmask_x32(k => k < line.size and not line[k].is_digit()))] = layout
}

inline fn slot_of(other_bytes: u32) -> Int { Int((other_bytes *% 0x9e37_79b1) >> 26) }

// Reading only adds to a list.
pub spec fn extends(now: [Wavelength], before: [Wavelength]) -> Bool {
  now.size >= before.size and every i in 0..before.size { now[i] == before[i] }
}

pub data Progress { lines: Size = 0, bytes: Size = 0 }

// Reads lines from the start of `text` for as long as it knows their layouts. It may leave the last
// `max_width` bytes.
pub fn Layouts.read(
  self,
  text: [u8],
  edit wavelengths: List<Wavelength>,
  edit values: List<Reflectance>,
) -> Progress {
  claim extends(wavelengths, old wavelengths)

  var done = Progress {}
  while done.bytes + max_width <= text.size {
    layout = @slots[look_up(text, done.bytes).slot] else break
    count = layout.read_batches(text[done.bytes..], edit wavelengths, edit values)
    done.bytes += count * layout.width
    ragged = @read_ragged(text[done.bytes..], edit wavelengths, edit values)
    done = Progress { lines: done.lines + count + ragged.lines, bytes: done.bytes + ragged.bytes }
    if ragged.lines < batch.size { break }
  }

  done
}

data Guess { slot: Int, width: Int }

// A line that's too long gets a width of 33, and no layout will suit it.
inline fn look_up(text: [u8], at: Size) -> Guess {
  require at + max_width <= text.size

  feeds = masks.bitmask_x32(k => text[at + k] == '\n')
  other_bytes = masks.bitmask_x32(k => (text[at + k] ^ '0') > 9)
  Guess { slot: slot_of(other_bytes & (feeds ^ (feeds -% 1))), width: feeds.trailing_zeros() + 1 }
}

// Reads up to one batch of lines, which may each have a different layout.
simd fn Layouts.read_ragged(
  self,
  text: [u8],
  edit wavelengths: List<Wavelength>,
  edit values: List<Reflectance>,
) -> Progress {
  claim extends(wavelengths, old wavelengths)

  var digits: batch.Digits = [[0; 64]; 4], lines: Size = 0, at: Size = 0
  while lines < batch.size and at + max_width <= text.size {
    guess = look_up(text, at)
    layout = @slots[guess.slot] else break
    found = digits_of_line(text, at, layout) else break
    for k in 0..16 { digits[lines % 4][lines / 4 * 16 + k] = found[k] }
    at += guess.width
    lines += 1
  }

  unused = batch.size - lines
  batch.push(digits, edit wavelengths, edit values)
  wavelengths.truncate(wavelengths.size - unused)
  values.truncate(values.size - unused)
  Progress { lines, bytes: at }
}

// Returns none if the line doesn't have this layout.
inline fn digits_of_line(text: [u8], at: Size, layout: Layout) -> [u8; 16]? {
  require at + max_width <= text.size

  var digits = [u8(0); 16], misfits: u16 = 0
  for half in 0..2 {
    if half == 1 and layout.width <= 16 { break }
    columns = layout.halves[half]
    var bytes = [u8(0); 16]
    for k in 0..16 { bytes[k] = text[at + 16 * half + k] ^ columns.pattern[k] }
    misfits |= masks.bitmask_x16(k => bytes[k] > columns.most[k])
    for k in 0..16 { digits[k] |= bytes[Int(columns.sources[k] & 15)] }
  }

  if misfits == 0 { digits } else { none }
}

// Reads batches of lines from the start of `text` for as long as they have this layout, and returns
// how many lines that was. It stops a little short of the end.
fn Layout.read_batches(
  self,
  text: [u8],
  edit wavelengths: List<Wavelength>,
  edit values: List<Reflectance>,
) -> Size {
  claim extends(wavelengths, old wavelengths)

  if @width <= 16 {
    read_narrow(self, text, edit wavelengths, edit values)
  } else {
    read_wide(self, text, edit wavelengths, edit values)
  }
}

simd fn read_narrow(
  layout: Layout,
  text: [u8],
  edit wavelengths: List<Wavelength>,
  edit values: List<Reflectance>,
) -> Size {
  claim extends(wavelengths, old wavelengths)

  read_all(layout, false, text, edit wavelengths, edit values)
}

simd fn read_wide(
  layout: Layout,
  text: [u8],
  edit wavelengths: List<Wavelength>,
  edit values: List<Reflectance>,
) -> Size {
  claim extends(wavelengths, old wavelengths)

  read_all(layout, true, text, edit wavelengths, edit values)
}

inline fn read_all(
  layout: Layout,
  is_wide: Bool,
  text: [u8],
  edit wavelengths: List<Wavelength>,
  edit values: List<Reflectance>,
) -> Size {
  claim extends(wavelengths, old wavelengths)

  width = layout.width
  var at: Size = 0, count: Size = 0
  while at + (batch.size - 1) * width + max_width <= text.size {
    var highest = [[u8(0); 64]; 2], digits = [[u8(0); 64]; 4]
    for line in 0..4 {
      start = at + line * width
      digits[line] = digits_at(text, start, width, layout.halves[0], edit highest[0])
      if is_wide {
        more = digits_at(text, start + 16, width, layout.halves[1], edit highest[1])
        for k in 0..64 { digits[line][k] |= more[k] }
      }
    }

    if not suits(highest[0], layout.halves[0]) { break }
    if is_wide and not suits(highest[1], layout.halves[1]) { break }

    batch.push(digits, edit wavelengths, edit values)
    at += batch.size * width
    count += batch.size
  }

  count
}

// Each quarter of the result has the digits of one line. They're every fourth line from `at`.
inline fn digits_at(
  text: [u8],
  at: Size,
  width: Width,
  columns: Columns,
  edit highest: [u8; 64],
) -> [u8; 64] {
  require at + 12 * width + 16 <= text.size

  var bytes = [u8(0); 64], digits = [u8(0); 64]
  for k in 0..64 { bytes[k] = text[at + k / 16 * 4 * width + k % 16] }
  for k in 0..64 { bytes[k] ^= columns.pattern[k % 16] }
  for k in 0..64 { highest[k] = max(highest[k], bytes[k]) }
  for k in 0..64 {
    digits[k] = bytes[(k & 48) + Int(columns.sources[k % 16] & 15)]
  }

  digits
}

inline fn suits(highest: [u8; 64], columns: Columns) -> Bool {
  var misfits: u64 = 0
  for k in 0..64 {
    misfits |= if highest[k] > columns.most[k % 16] { u64(1) << k } else { 0 }
  }

  misfits == 0
}
