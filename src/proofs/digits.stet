// Lemmas on the numbers that digits make.
import ../notation { digit, leading }

pub spec fn are_digits(text: [u8], from: Int, to: Int) -> Bool {
  0 <= from <= to <= text.size and every at in from..to { '0' <= text[at] <= '9' }
}

pub proof fn leading_grows(digits: [u8], few: Int, many: Int) {
  require are_digits(digits, 0, digits.size), few <= many
  decreases max(many, 0)
  claim 0 <= leading(digits, few) <= leading(digits, many)

  if many > 0 { leading_grows(digits, min(few, many - 1), many - 1) }
}

pub proof fn zeros_multiply(digits: [u8], from: Int, count: Int) {
  require digits.size <= from <= count
  decreases count - from
  claim leading(digits, count) == leading(digits, from) * pow10(count - from)

  if count > from { zeros_multiply(digits, from, count - 1) }
}

// `number`, with more digits written after it.
pub spec fn appended(number: Int, text: [u8], from: Int, to: Int) -> Int {
  decreases max(to - from, 0)

  if to <= from {
    number
  } else {
    10 * appended(number, text, from, to - 1) + digit(text, to - 1)
  }
}

pub proof fn appended_is_value(text: [u8], from: Int, to: Int) {
  require are_digits(text, from, to)
  decreases to
  claim appended(0, text, from, to) == value_of_digits(text[from..to], 10)

  if from < to { appended_is_value(text, from, to - 1) }
}

pub proof fn appended_is_leading(digits: [u8], count: Int, text: [u8], from: Int, to: Int) {
  require 0 <= from <= to <= text.size, 0 <= count <= digits.size - (to - from)
  require every at in from..to { text[at] == digits[count + at - from] }
  decreases to
  claim appended(leading(digits, count), text, from, to) == leading(digits, count + to - from)

  if from < to { appended_is_leading(digits, count, text, from, to - 1) }
}

// What the digits after the first `kept` add to the first `count`.
proof fn rest_is_small(digits: [u8], kept: Int, count: Int) {
  require are_digits(digits, 0, digits.size), kept < count <= digits.size
  decreases count - kept

  spec rest = leading(digits, count) - leading(digits, kept) * pow10(count - kept)
  claim 0 <= rest < pow10(count - kept)
  claim (rest >= 5 * pow10(count - kept - 1)) == (digit(digits, kept) >= 5)
  claim (rest != 0) == any at in 0..count { at >= kept and digits[at] != '0' }

  if count > kept + 1 { rest_is_small(digits, kept, count - 1) }
}

pub proof fn dividing_rounds(digits: [u8], kept: Int) {
  require are_digits(digits, 0, digits.size), kept < digits.size

  spec number = leading(digits, digits.size)
  spec scale = pow10(digits.size - kept)
  claim (number + scale / 2) / scale == leading(digits, kept) + Int(digit(digits, kept) >= 5)
  claim (number % scale != 0) == any at in 0..digits.size { at >= kept and digits[at] != '0' }

  rest_is_small(digits, kept, digits.size)
  leading_grows(digits, kept, digits.size)
}
