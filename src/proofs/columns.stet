// Which columns of a line hold which digits, and why they alone give the numbers of any line that
// differs from it only in those.
import ../notation { digit, leading }
import ../record { Record }
import ./shape { Numeral, Shape, shape_reads }

// The power of ten, in units, of the digit in a column.
pub spec fn power_at(numeral: Numeral, places: Int, at: Int) -> Int {
  places + numeral.point - at - Int(at < numeral.point)
}

// The column has one of the 8 digits that vectors read.
pub spec fn is_kept(numeral: Numeral, places: Int, at: Int) -> Bool {
  numeral.whole <= at < numeral.end
    and at != numeral.point
    and 0 <= power_at(numeral, places, at) < 8
}

// The column of the digit with this power, or -1 if that isn't written.
pub spec fn column_of(numeral: Numeral, places: Int, power: Int) -> Int {
  at = places + numeral.point - power - Int(power >= places)
  if numeral.whole <= at < numeral.end { at } else { -1 }
}

// It has no minus and no exponent, and the digits that aren't kept are zeros.
pub spec fn is_simple(numeral: Numeral, places: Int, line: [u8]) -> Bool {
  numeral.fits(line)
    and numeral.letter == numeral.end
    and line[numeral.start] != '-'
    and every at in numeral.whole..numeral.end {
      at == numeral.point or is_kept(numeral, places, at) or line[at] == '0'
    }
}

pub spec fn number_in(numeral: Numeral, places: Int, line: [u8]) -> Int {
  10_000_000 * digit(line, column_of(numeral, places, 7))
    + 1_000_000 * digit(line, column_of(numeral, places, 6))
    + 100_000 * digit(line, column_of(numeral, places, 5))
    + 10_000 * digit(line, column_of(numeral, places, 4))
    + 1000 * digit(line, column_of(numeral, places, 3))
    + 100 * digit(line, column_of(numeral, places, 2))
    + 10 * digit(line, column_of(numeral, places, 1))
    + digit(line, column_of(numeral, places, 0))
}

proof fn zeros_lead(digits: [u8], count: Int) {
  require every at in 0..count { digit(digits, at) == 0 }
  claim leading(digits, count) == 0

  if count > 0 { zeros_lead(digits, count - 1) }
}

proof fn columns_give_number(numeral: Numeral, places: Int, line: [u8]) {
  require is_simple(numeral, places, line), 0 <= places <= 6
  claim numeral.amount(line, places).units == number_in(numeral, places, line)
  claim not numeral.amount(line, places).is_rounded

  digits = numeral.digits(line)
  kept = numeral.point - numeral.whole + places
  zeros_lead(digits, kept - 8)
  prove every count in kept - 7..kept + 1 {
    leading(digits, count)
      == 10 * leading(digits, count - 1) + digit(line, column_of(numeral, places, kept - count))
  }
}

// The line that a layout was learned from.
pub spec data Model { line: List<u8>, shape: Shape }

pub spec fn Model.is_simple(self) -> Bool {
  @shape.fits(@line)
    and @shape.size == @line.size
    and is_simple(@shape.first, 3, @line)
    and is_simple(@shape.second, 6, @line)
}

pub spec fn Model.is_kept(self, at: Int) -> Bool {
  is_kept(@shape.first, 3, at) or is_kept(@shape.second, 6, at)
}

// The wavelength's digits are places 0 to 7, and the reflectance's are 8 to 15.
pub spec fn Model.column_of(self, place: Int) -> Int {
  if place < 8 {
    column_of(@shape.first, 3, 7 - place)
  } else {
    column_of(@shape.second, 6, 15 - place)
  }
}

pub spec fn Model.is_like(self, line: [u8]) -> Bool {
  line.size == @line.size and every at, byte in line {
    if @is_kept(at) { '0' <= byte <= '9' } else { byte == @line[at] }
  }
}

pub proof fn likeness_reads(model: Model, line: [u8], record: Record) {
  require model.is_simple(), model.is_like(line), not record.is_rounded
  require record.wavelength == number_in(model.shape.first, 3, line)
  require record.value == number_in(model.shape.second, 6, line)
  claim notation.is_reading(line, record)

  columns_give_number(model.shape.first, 3, line)
  columns_give_number(model.shape.second, 6, line)
  shape_reads(model.shape, line, record)
}
