// Reads lines with vectors, by knowing which columns their digits are in. Most instruments write
// line after line with one layout, and the rest use only a few.
import masks
import ./batch
import ./proofs/columns as digit_columns { Model }
import ./proofs/shape { Numeral, Shape }
import ./units { Places, Reflectance, Wavelength }

pub const max_width = 32  // bytes in a line

type Width = Int where 1 <= it <= max_width

// Sixteen columns of a line. A byte suits its column if its XOR with `pattern` is at most `most`,
// and that XOR is then a digit's value, or 0 for any other byte of the line.
data Columns {
  pattern: [u8; 16] = [0; 16],
  most: [u8; 16] = [255; 16],  // Past the end of the line, any byte will do.
  // The columns that hold the wavelength's 8 digits, in its units, and then the reflectance's. For
  // a digit that isn't here, it's a column that gives 0.
  sources: [u8; 16] = [0; 16],
}

// The lines that differ from one good line only in their digits.
type Layout { width: Width, halves: [Columns; 2], model: ProofOnly<Model> }
  claim @model.is_simple() and @width == @model.line.size
  claim every at in 0..@width { accepts(@halves, at, @model.is_kept(at), @model.line[at]) }
  claim gathers(@halves[0], 0, @model) and (@width <= 16 or gathers(@halves[1], 1, @model))

// The column accepts any digit, or else just this byte.
spec fn accepts(halves: [Columns; 2], at: Int, is_digit: Bool, byte: u8) -> Bool {
  require 0 <= at < max_width

  (pattern, most) = (halves[at / 16].pattern[at % 16], halves[at / 16].most[at % 16])
  if is_digit { pattern == '0' and most == 9 } else { pattern == byte and most == 0 }
}

spec fn gathers(half: Columns, index: Int, model: Model) -> Bool {
  every place in 0..16 {
    is_source(half.sources[place], half.most, model.column_of(place) - 16 * index)
  }
}

// It's the digit's column, if that's in this half, and otherwise one that gives 0.
spec fn is_source(source: Int, most: [u8; 16], column: Int) -> Bool {
  if 0 <= column < 16 { source == column } else { 0 <= source < 16 and most[source] == 0 }
}

const numeral = ascii_set("0123456789.")
const unsupported = ascii_set("-eE")

// `line` has to be one that `row.read_first` took. Returns none if it's too long, or a number is
// negative, has an exponent, needs rounding or has more than 8 digits in its units.
fn of_line(line: [u8], shape: ProofOnly<Shape>) -> Layout? {
  proved require shape.fits(line), shape.size == line.size

  width = try Width.of(line.size)
  if line.find_in(unsupported) is not none { return none }
  prove every byte in line { byte is not '-' | 'e' | 'E' }

  var halves = [Columns {}; 2]
  for at, byte in line {
    invariant every i in 0..at { accepts(halves, i, false, line[i]) }

    set_column(edit halves, at, false, byte)
  }

  (first, end) =
    try keep_digits(line, 0, units.wavelength_places, edit halves, proof_only(shape.first))
  (second, _) =
    try keep_digits(line, end, units.reflectance_places, edit halves, proof_only(shape.second))
  spec model = Model { line, shape }
  prove every at in 0..width { accepts(halves, at, model.is_kept(at), line[at]) }

  // Each half that's used has a column that gives 0.
  spec fixed = if model.is_kept(0) { shape.first.point } else { 0 }
  prove fixed < 16 and accepts(halves, fixed, false, line[fixed])
  prove accepts(halves, width - 1, false, '\n')
  halves[0].sources = sources_of(halves[0].most, 0, first, second)
  halves[1].sources = sources_of(halves[1].most, 1, first, second)
  Layout { width, halves, model: proof_only(model) }
}

inline fn set_column(edit halves: [Columns; 2], at: Int, is_digit: Bool, byte: u8) {
  require 0 <= at < max_width
  claim accepts(halves, at, is_digit, byte)
  claim every i in 0..max_width { i == at or is_unchanged(halves, old halves, i) }

  halves[at / 16].pattern[at % 16] = if is_digit { '0' } else { byte }
  halves[at / 16].most[at % 16] = if is_digit { 9 } else { 0 }
}

spec fn is_unchanged(now: [Columns; 2], was: [Columns; 2], at: Int) -> Bool {
  require 0 <= at < max_width

  now[at / 16].pattern[at % 16] == was[at / 16].pattern[at % 16]
    and now[at / 16].most[at % 16] == was[at / 16].most[at % 16]
}

// The columns of a number's 8 digits, or -1 for a digit that isn't written.
type DigitColumns = [Int; 8]

// Lets the digits of the next number after `from` vary. Returns their columns, and where it ends.
fn keep_digits(
  line: [u8],
  from: Int,
  places: Places,
  edit halves: [Columns; 2],
  parts: ProofOnly<Numeral>,
) -> (DigitColumns, Int)? {
  proved require parts.fits(line), parts.letter == parts.end < line.size <= max_width
  proved require 0 <= from <= parts.start, line[parts.start] != '-'
  proved require every at in from..parts.start { line[at] is not '0'..='9' | '.' }
  proved require line[parts.end] is not '0'..='9' | '.'
  claim if result is some((columns, end)) {
    end == parts.end
      and digit_columns.is_simple(parts, places, line)
      and (every place in 0..8 {
        columns[place] == digit_columns.column_of(parts, places, 7 - place)
      })
      and every at in 0..max_width {
        if digit_columns.is_kept(parts, places, at) {
          accepts(halves, at, true, 0)
        } else {
          is_unchanged(halves, old halves, at)
        }
      }
  }

  start = from + try line[from..].find_in(numeral)
  prove numeral.has(line[from..][parts.whole - from]) and start == parts.whole
  end = line.skip(start, numeral)
  prove end == parts.end
  point = start + line[start..end].find_or_end('.')
  prove parts.point == end or line[start..end][parts.point - start] == '.'
  prove point == parts.point
  var columns = [-1; 8]
  for at in start..end {
    invariant every i in start..at {
      i == point or digit_columns.is_kept(parts, places, i) or line[i] == '0'
    }

    invariant every place in 0..8 {
      column = digit_columns.column_of(parts, places, 7 - place)
      columns[place] == if column < at { column } else { -1 }
    }

    invariant every i in 0..max_width {
      if i < at and digit_columns.is_kept(parts, places, i) {
        accepts(halves, i, true, 0)
      } else {
        is_unchanged(halves, old halves, i)
      }
    }

    power = places + point - at - Int(at < point)
    if at != point and 0 <= power < 8 {
      columns[7 - power] = at
      set_column(edit halves, at, true, line[at])
    } else if line[at] is '1'..='9' {
      return none
    }
  }

  (columns, end)
}

fn sources_of(most: [u8; 16], index: Int, first: DigitColumns, second: DigitColumns) -> [u8; 16] {
  claim if most.has(0) {
    every place in 0..16 {
      is_source(
        result[place],
        most,
        (if place < 8 { first[place] } else { second[place - 8] }) - 16 * index,
      )
    }
  }

  var sources = [u8(0); 16]
  zero = most.find(0) else return sources
  for place in 0..16 {
    column = (if place < 8 { first[place] } else { second[place - 8] }) - 16 * index
    sources[place] = u8(if 0 <= column < 16 { column } else { zero })
  }

  sources
}

const slot_count = 64

// The layouts that a file has had. A line finds its own by where it has bytes that aren't digits.
pub type Layouts { slots: List<Layout?> } where slots.size == slot_count

pub fn Layouts.new() -> Layouts { Layouts { slots: List.filled(slot_count, none) } }

// `line` has to be one that `row.read_first` took.
pub fn Layouts.learn(edit self, line: [u8], shape: ProofOnly<Shape>) {
  proved require shape.fits(line), shape.size == line.size

  layout = of_line(line, shape) else return
  @slots[slot_of(masks.bitmask_x32(k => k < line.size and not line[k].is_digit()))] = layout
}

inline fn slot_of(other_bytes: u32) -> Int { Int((other_bytes *% 0x9e37_79b1) >> 26) }

// Reading only adds to a list.
pub spec fn extends(now: [Wavelength], before: [Wavelength]) -> Bool {
  now.size >= before.size and every i in 0..before.size { now[i] == before[i] }
}

pub data Progress { lines: Size = 0, bytes: Size = 0 }

// Reads lines from the start of `text` for as long as it knows their layouts. It may leave the last
// `max_width` bytes.
pub fn Layouts.read(
  self,
  text: [u8],
  edit wavelengths: List<Wavelength>,
  edit values: List<Reflectance>,
) -> Progress {
  claim extends(wavelengths, old wavelengths)

  var done = Progress {}
  while done.bytes + max_width <= text.size {
    layout = @slots[look_up(text, done.bytes).slot] else break
    count = layout.read_batches(text[done.bytes..], edit wavelengths, edit values)
    done.bytes += count * layout.width
    ragged = @read_ragged(text[done.bytes..], edit wavelengths, edit values)
    done = Progress { lines: done.lines + count + ragged.lines, bytes: done.bytes + ragged.bytes }
    if ragged.lines < batch.size { break }
  }

  done
}

data Guess { slot: Int, width: Int }

// A line that's too long gets a width of 33, and no layout will suit it.
inline fn look_up(text: [u8], at: Size) -> Guess {
  require at + max_width <= text.size

  feeds = masks.bitmask_x32(k => text[at + k] == '\n')
  other_bytes = masks.bitmask_x32(k => (text[at + k] ^ '0') > 9)
  Guess { slot: slot_of(other_bytes & (feeds ^ (feeds -% 1))), width: feeds.trailing_zeros() + 1 }
}

// Reads up to one batch of lines, which may each have a different layout.
simd fn Layouts.read_ragged(
  self,
  text: [u8],
  edit wavelengths: List<Wavelength>,
  edit values: List<Reflectance>,
) -> Progress {
  claim extends(wavelengths, old wavelengths)

  var digits: batch.Digits = [[0; 64]; 4], lines: Size = 0, at: Size = 0
  while lines < batch.size and at + max_width <= text.size {
    guess = look_up(text, at)
    layout = @slots[guess.slot] else break
    found = digits_of_line(text, at, layout) else break
    for k in 0..16 { digits[lines % 4][lines / 4 * 16 + k] = found[k] }
    at += guess.width
    lines += 1
  }

  unused = batch.size - lines
  batch.push(digits, edit wavelengths, edit values)
  wavelengths.truncate(wavelengths.size - unused)
  values.truncate(values.size - unused)
  Progress { lines, bytes: at }
}

// Returns none if the line doesn't have this layout.
inline fn digits_of_line(text: [u8], at: Size, layout: Layout) -> [u8; 16]? {
  require at + max_width <= text.size

  var digits = [u8(0); 16], misfits: u16 = 0
  for half in 0..2 {
    if half == 1 and layout.width <= 16 { break }
    columns = layout.halves[half]
    var bytes = [u8(0); 16]
    for k in 0..16 { bytes[k] = text[at + 16 * half + k] ^ columns.pattern[k] }
    misfits |= masks.bitmask_x16(k => bytes[k] > columns.most[k])
    for k in 0..16 { digits[k] |= bytes[Int(columns.sources[k] & 15)] }
  }

  if misfits == 0 { digits } else { none }
}

// Reads batches of lines from the start of `text` for as long as they have this layout, and returns
// how many lines that was. It stops a little short of the end.
fn Layout.read_batches(
  self,
  text: [u8],
  edit wavelengths: List<Wavelength>,
  edit values: List<Reflectance>,
) -> Size {
  claim extends(wavelengths, old wavelengths)

  if @width <= 16 {
    read_narrow(self, text, edit wavelengths, edit values)
  } else {
    read_wide(self, text, edit wavelengths, edit values)
  }
}

simd fn read_narrow(
  layout: Layout,
  text: [u8],
  edit wavelengths: List<Wavelength>,
  edit values: List<Reflectance>,
) -> Size {
  claim extends(wavelengths, old wavelengths)

  read_all(layout, false, text, edit wavelengths, edit values)
}

simd fn read_wide(
  layout: Layout,
  text: [u8],
  edit wavelengths: List<Wavelength>,
  edit values: List<Reflectance>,
) -> Size {
  claim extends(wavelengths, old wavelengths)

  read_all(layout, true, text, edit wavelengths, edit values)
}

inline fn read_all(
  layout: Layout,
  is_wide: Bool,
  text: [u8],
  edit wavelengths: List<Wavelength>,
  edit values: List<Reflectance>,
) -> Size {
  claim extends(wavelengths, old wavelengths)

  width = layout.width
  var at: Size = 0, count: Size = 0
  while at + (batch.size - 1) * width + max_width <= text.size {
    var highest = [[u8(0); 64]; 2], digits = [[u8(0); 64]; 4]
    for line in 0..4 {
      start = at + line * width
      digits[line] = digits_at(text, start, width, layout.halves[0], edit highest[0])
      if is_wide {
        more = digits_at(text, start + 16, width, layout.halves[1], edit highest[1])
        for k in 0..64 { digits[line][k] |= more[k] }
      }
    }

    if not suits(highest[0], layout.halves[0]) { break }
    if is_wide and not suits(highest[1], layout.halves[1]) { break }

    batch.push(digits, edit wavelengths, edit values)
    at += batch.size * width
    count += batch.size
  }

  count
}

// Each quarter of the result has the digits of one line. They're every fourth line from `at`.
inline fn digits_at(
  text: [u8],
  at: Size,
  width: Width,
  columns: Columns,
  edit highest: [u8; 64],
) -> [u8; 64] {
  require at + 12 * width + 16 <= text.size

  var bytes = [u8(0); 64], digits = [u8(0); 64]
  for k in 0..64 { bytes[k] = text[at + k / 16 * 4 * width + k % 16] }
  for k in 0..64 { bytes[k] ^= columns.pattern[k % 16] }
  for k in 0..64 { highest[k] = max(highest[k], bytes[k]) }
  for k in 0..64 {
    digits[k] = bytes[(k & 48) + Int(columns.sources[k % 16] & 15)]
  }

  digits
}

inline fn suits(highest: [u8; 64], columns: Columns) -> Bool {
  var misfits: u64 = 0
  for k in 0..64 {
    misfits |= if highest[k] > columns.most[k % 16] { u64(1) << k } else { 0 }
  }

  misfits == 0
}
