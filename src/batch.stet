// Turns the digits of 16 lines into their numbers, with vectors.
import ./units { Reflectance, Wavelength }

pub const size = 16

// Each line has 16 digits, which are 8 for each number. Line n's are in quarter n / 4 of row n % 4.
pub type Digits = [[u8; 64]; 4]

type Short = i16 where it >= 0
type Whole = i32 where 0 <= it <= units.max_units

// The number that four digits make, from `at` on.
spec fn four_at(row: [u8; 64], at: Int) -> Int {
  require 0 <= at <= 60

  1000 * Int(row[at]) + 100 * Int(row[at + 1]) + 10 * Int(row[at + 2]) + row[at + 3]
}

pub spec fn digit_of_line(digits: Digits, line: Int, place: Int) -> u8 {
  require 0 <= line < size, 0 <= place < 16

  digits[line % 4][line / 4 * 16 + place]
}

// The first or the second number of a line.
pub spec fn number_of_line(digits: Digits, line: Int, number: Int) -> Int {
  require 0 <= line < size, 0 <= number < 2

  at = line / 4 * 16 + 8 * number
  10_000 * four_at(digits[line % 4], at) + four_at(digits[line % 4], at + 4)
}

pub inline fn push(
  digits: Digits,
  edit wavelengths: List<Wavelength>,
  edit values: List<Reflectance>,
) {
  claim wavelengths.size == old wavelengths.size + size
    and (old wavelengths).is_prefix_of(wavelengths)
  claim values.size == old values.size + size and (old values).is_prefix_of(values)
  claim every line in 0..size {
    if every place in 0..16 { digit_of_line(digits, line, place) <= 9 } {
      wavelengths[old wavelengths.size + line] == number_of_line(digits, line, 0)
        and values[old values.size + line] == number_of_line(digits, line, 1)
    }
  }

  early = join_eights(join_fours(digits[0]), join_fours(digits[1]))
  late = join_eights(join_fours(digits[2]), join_fours(digits[3]))
  var new_wavelengths = [Wavelength(0); size], new_values = [Reflectance(0); size]
  for line in 0..size { new_wavelengths[line] = pick(early, late, line, 0) }
  for line in 0..size { new_values[line] = pick(early, late, line, 1) }
  wavelengths.extend(new_wavelengths)
  values.extend(new_values)
}

const tens_and_ones = alternating(10, 1)

fn alternating(even: i8, odd: i8) -> [i8; 64] {
  var row = [even; 64]
  for k in 1..64 by 2 { row[k] = odd }
  row
}

// Digits never reach this clamp. It's how the instructions that multiply and pack behave, and the
// compiler only uses them if it's written out.
inline fn saturated(n: i32) -> Short { Short(n.clamp(-32_768, 32_767)) }

inline fn join_fours(digits: [u8; 64]) -> [Whole; 16] {
  claim every k in 0..16 { result[k] == four_at(digits, 4 * k) }

  var twos = [Short(0); 32], fours = [Whole(0); 16]
  for k in 0..32 {
    tens = i32(digits[2 * k]) * i32(tens_and_ones[2 * k])
    twos[k] = saturated(tens + i32(digits[2 * k + 1]) * i32(tens_and_ones[2 * k + 1]))
  }

  for k in 0..16 { fours[k] = i32(twos[2 * k]) * 100 + i32(twos[2 * k + 1]) }
  fours
}

// Each quarter of the result has the two numbers of `first`'s line, and then those of `second`'s.
inline fn join_eights(first: [Whole; 16], second: [Whole; 16]) -> [Whole; 16] {
  claim every k in 0..16 {
    fours = if k % 4 < 2 { first } else { second }
    at = k / 4 * 4 + k % 2 * 2
    result[k] == 10_000 * min(Int(fours[at]), 32_767) + min(Int(fours[at + 1]), 32_767)
  }

  var packed = [Short(0); 32], eights = [Whole(0); 16]
  for k in 0..32 {
    from = k / 8 * 4 + k % 4
    packed[k] = saturated(if k % 8 < 4 { first[from] } else { second[from] })
  }

  for k in 0..16 {
    eights[k] = i32(packed[2 * k]) * 10_000 + i32(packed[2 * k + 1])
  }

  eights
}

// The first or the second number of one of the 16 lines.
inline fn pick(early: [Whole; 16], late: [Whole; 16], line: Int, number: Int) -> Whole {
  from = line / 4 * 4 + line % 2 * 2 + number
  if line % 4 < 2 { early[from] } else { late[from] }
}
