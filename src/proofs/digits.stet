// Lemmas on the numbers that digits make.
import ../notation { digit, leading }

pub spec fn are_digits(text: [u8], from: Int, to: Int) -> Bool {
  0 <= from <= to <= text.size and every at in from..to { '0' <= text[at] <= '9' }
}

pub proof fn leading_grows(digits: [u8], few: Int, many: Int) {
  require are_digits(digits, 0, digits.size), few <= many
  decreases max(many, 0)
  claim 0 <= leading(digits, few) <= leading(digits, many)

  if many > 0 { leading_grows(digits, min(few, many - 1), many - 1) }
}

pub proof fn zeros_multiply(digits: [u8], from: Int, count: Int) {
  require digits.size <= from <= count
  decreases count - from
  claim leading(digits, count) == leading(digits, from) * pow10(count - from)

  if count > from { zeros_multiply(digits, from, count - 1) }
}
