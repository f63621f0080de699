// Turns the digits of 16 lines into their numbers, with vectors.
import ./units { Reflectance, Wavelength }

pub const size = 16

// Each line has 16 digits, which are 8 for each number. Line n's are in quarter n / 4 of row n % 4.
pub type Digits = [[u8; 64]; 4]

type Short = i16 where it >= 0
type Whole = i32 where 0 <= it <= units.max_units

pub inline fn push(
  digits: Digits,
  edit wavelengths: List<Wavelength>,
  edit values: List<Reflectance>,
) {
  early = join_eights(join_fours(digits[0]), join_fours(digits[1]))
  late = join_eights(join_fours(digits[2]), join_fours(digits[3]))
  var new_wavelengths = [Wavelength(0); size], new_values = [Reflectance(0); size]
  for line in 0..size { new_wavelengths[line] = pick(early, late, line, 0) }
  for line in 0..size { new_values[line] = pick(early, late, line, 1) }
  wavelengths.extend(new_wavelengths)
  values.extend(new_values)
}

const tens_and_ones = alternating(10, 1)

fn alternating(even: i8, odd: i8) -> [i8; 64] {
  var row = [even; 64]
  for k in 1..64 by 2 { row[k] = odd }
  row
}

// Digits never reach this clamp. It's how the instructions that multiply and pack behave, and the
// compiler only uses them if it's written out.
inline fn saturated(n: i32) -> Short { Short(n.clamp(-32_768, 32_767)) }

inline fn join_fours(digits: [u8; 64]) -> [Whole; 16] {
  var twos = [Short(0); 32], fours = [Whole(0); 16]
  for k in 0..32 {
    tens = i32(digits[2 * k]) * i32(tens_and_ones[2 * k])
    twos[k] = saturated(tens + i32(digits[2 * k + 1]) * i32(tens_and_ones[2 * k + 1]))
  }

  for k in 0..16 { fours[k] = i32(twos[2 * k]) * 100 + i32(twos[2 * k + 1]) }
  fours
}

// Each quarter of the result has the two numbers of `first`'s line, and then those of `second`'s.
inline fn join_eights(first: [Whole; 16], second: [Whole; 16]) -> [Whole; 16] {
  var packed = [Short(0); 32], eights = [Whole(0); 16]
  for k in 0..32 {
    from = k / 8 * 4 + k % 4
    packed[k] = saturated(if k % 8 < 4 { first[from] } else { second[from] })
  }

  for k in 0..16 {
    eights[k] = i32(packed[2 * k]) * 10_000 + i32(packed[2 * k + 1])
  }

  eights
}

// The first or the second number of one of the 16 lines.
inline fn pick(early: [Whole; 16], late: [Whole; 16], line: Int, number: Int) -> Whole {
  from = line / 4 * 4 + line % 2 * 2 + number
  if line % 4 < 2 { early[from] } else { late[from] }
}
