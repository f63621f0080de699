// Most instruments write line after line with the digits in the same columns. This reads such lines
// with vectors, 16 at a time.
import arrays
import cpu/simd512
import ./units { Reflectance, Wavelength }

pub const batch_size = 16  // lines
pub const max_width = 32   // bytes in a line

type Width = Int where 1 <= it <= max_width
type Short = i16 where it >= 0
type Whole = i32 where 0 <= it <= units.max_units

// Sixteen columns of a line. A byte suits its column if its XOR with `pattern` is at most `most`,
// and that XOR is then a digit's value, or 0 for any other byte of the line.
data Columns {
  pattern: [u8; 16] = [0; 16],
  most: [u8; 16] = [255; 16],  // Past the end of the line, any byte will do.
  // The columns that hold the wavelength's 8 digits, in its units, and then the reflectance's. For
  // a digit that isn't here, it's a column that gives 0.
  sources: [u8; 16] = [0; 16],
}

// The lines that differ from one good line only in their digits.
pub type Layout { pub readonly width: Width, halves: [Columns; 2] }

const numeral = ascii_set("0123456789.")
const unsupported = ascii_set("-eE")

// `line` has to be one that `row.read` accepts, and its line feed. Returns none if it's too long,
// or a number is negative, has an exponent, needs rounding or has more than 8 digits in its units.
pub fn of_line(line: [u8]) -> Layout? {
  width = try Width.of(line.size)
  if line.find_in(unsupported) is not none { return none }

  var halves = [Columns {}; 2]
  for at, byte in line {
    halves[at / 16].pattern[at % 16] = byte
    halves[at / 16].most[at % 16] = 0
  }

  var columns: [Int?; 16] = [none; 16], end: Size = 0
  for number, places in [units.wavelength_places, units.reflectance_places] {
    start = end + try line[end..].find_in(numeral)
    end = line.skip(start, numeral)
    point = start + line[start..end].find_or_end('.')
    for at in start..end {
      power = places + point - at - Int(at < point)
      if at != point and 0 <= power < 8 {
        columns[8 * number + 7 - power] = at
        halves[at / 16].pattern[at % 16] = '0'
        halves[at / 16].most[at % 16] = 9
      } else if line[at] is '1'..='9' {
        return none
      }
    }
  }

  for index, edit half in halves {
    zero = half.most.find(0) else continue
    for digit, column in columns {
      half.sources[digit] = u8(if column is some(at) and at / 16 == index { at % 16 } else { zero })
    }
  }

  Layout { width, halves }
}

// Reads batches of lines from the start of `text` for as long as they have this layout, and returns
// how many lines that was. It stops a little short of the end.
pub fn Layout.read_batches(
  self,
  text: [u8],
  edit wavelengths: List<Wavelength>,
  edit values: List<Reflectance>,
) -> Size {
  if @width <= 16 {
    read_narrow(self, text, edit wavelengths, edit values)
  } else {
    read_wide(self, text, edit wavelengths, edit values)
  }
}

simd fn read_narrow(
  layout: Layout,
  text: [u8],
  edit wavelengths: List<Wavelength>,
  edit values: List<Reflectance>,
) -> Size {
  simd512.enable()
  read_all(layout, false, text, edit wavelengths, edit values)
}

simd fn read_wide(
  layout: Layout,
  text: [u8],
  edit wavelengths: List<Wavelength>,
  edit values: List<Reflectance>,
) -> Size {
  simd512.enable()
  read_all(layout, true, text, edit wavelengths, edit values)
}

inline fn read_all(
  layout: Layout,
  is_wide: Bool,
  text: [u8],
  edit wavelengths: List<Wavelength>,
  edit values: List<Reflectance>,
) -> Size {
  width = layout.width
  var at: Size = 0, count: Size = 0
  while at + (batch_size - 1) * width + max_width <= text.size {
    var highest = [[u8(0); 64]; 2], fours = [[Whole(0); 16]; 4]
    for line in 0..4 {
      var digits = digits_at(text, at + line * width, width, layout.halves[0], edit highest[0])
      if is_wide {
        more = digits_at(text, at + line * width + 16, width, layout.halves[1], edit highest[1])
        for k in 0..64 { digits[k] |= more[k] }
      }

      fours[line] = join_fours(digits)
    }

    if not suits(highest[0], layout.halves[0]) { break }
    if is_wide and not suits(highest[1], layout.halves[1]) { break }

    early = join_eights(fours[0], fours[1])
    late = join_eights(fours[2], fours[3])
    var new_wavelengths = [Wavelength(0); 16], new_values = [Reflectance(0); 16]
    for k in 0..16 { new_wavelengths[k] = pick(early, late, k, 0) }
    for k in 0..16 { new_values[k] = pick(early, late, k, 1) }
    wavelengths.extend(new_wavelengths)
    values.extend(new_values)
    at += batch_size * width
    count += batch_size
  }

  count
}

// Each quarter of the result has the digits of one line. They're every fourth line from `at`.
inline fn digits_at(
  text: [u8],
  at: Size,
  width: Width,
  columns: Columns,
  edit highest: [u8; 64],
) -> [u8; 64] {
  require at + 12 * width + 16 <= text.size

  var bytes = [u8(0); 64], digits = [u8(0); 64]
  for k in 0..64 { bytes[k] = text[at + k / 16 * 4 * width + k % 16] }
  for k in 0..64 { bytes[k] ^= columns.pattern[k % 16] }
  for k in 0..64 { highest[k] = max(highest[k], bytes[k]) }
  for k in 0..64 {
    digits[k] = bytes[(k & 48) + Int(columns.sources[k % 16] & 15)]
  }

  digits
}

inline fn suits(highest: [u8; 64], columns: Columns) -> Bool {
  var misfits: u64 = 0
  for k in 0..64 {
    misfits |= if highest[k] > columns.most[k % 16] { u64(1) << k } else { 0 }
  }

  misfits == 0
}

const tens_and_ones: [i8; 64] = arrays.filled_by(k => if k % 2 == 0 { i8(10) } else { i8(1) })

// Digits never reach this clamp. It's how the instructions that multiply and pack behave, and the
// compiler only uses them if it's written out.
inline fn saturated(n: i32) -> Short { Short(n.clamp(-32_768, 32_767)) }

inline fn join_fours(digits: [u8; 64]) -> [Whole; 16] {
  var twos = [Short(0); 32], fours = [Whole(0); 16]
  for k in 0..32 {
    tens = i32(digits[2 * k]) * i32(tens_and_ones[2 * k])
    twos[k] = saturated(tens + i32(digits[2 * k + 1]) * i32(tens_and_ones[2 * k + 1]))
  }

  for k in 0..16 { fours[k] = i32(twos[2 * k]) * 100 + i32(twos[2 * k + 1]) }
  fours
}

// Each quarter of the result has the two numbers of `first`'s line, and then those of `second`'s.
inline fn join_eights(first: [Whole; 16], second: [Whole; 16]) -> [Whole; 16] {
  var packed = [Short(0); 32], eights = [Whole(0); 16]
  for k in 0..32 {
    from = k / 8 * 4 + k % 4
    packed[k] = saturated(if k % 8 < 4 { first[from] } else { second[from] })
  }

  for k in 0..16 {
    eights[k] = i32(packed[2 * k]) * 10_000 + i32(packed[2 * k + 1])
  }

  eights
}

// The first or the second number of one of the 16 lines.
inline fn pick(early: [Whole; 16], late: [Whole; 16], line: Int, number: Int) -> Whole {
  from = line / 4 * 4 + line % 2 * 2 + number
  if line % 4 < 2 { early[from] } else { late[from] }
}
