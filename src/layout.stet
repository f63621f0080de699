// Reads lines with vectors, by knowing which columns their digits are in. Most instruments write
// line after line with one layout, and the rest use only a few.
part proofs/layout

import masks
import ./batch
import ./notation { Readings }
import ./proofs/columns as digit_columns { Model }
import ./proofs/records { adds }
import ./proofs/shape { Numeral, Shape }
import ./record { Record }
import ./units { Places, Reflectance, Wavelength }

pub const max_width = 32  // bytes in a line

type Width = Int where 1 <= it <= max_width

// Sixteen columns of a line. A byte suits its column if its XOR with `pattern` is at most `most`,
// and that XOR is then a digit's value, or 0 for any other byte of the line.
data Columns {
  pattern: [u8; 16] = [0; 16],
  most: [u8; 16] = [255; 16],  // Past the end of the line, any byte will do.
  // The columns that hold the wavelength's 8 digits, in its units, and then the reflectance's. For
  // a digit that isn't here, it's a column that gives 0.
  sources: [u8; 16] = [0; 16],
}

// The lines that differ from one good line only in their digits.
type Layout { width: Width, halves: [Columns; 2], model: ProofOnly<Model> }
  claim @model.is_simple() and @width == @model.line.size
  claim every at in 0..@width { accepts(@halves, at, @model.is_kept(at), @model.line[at]) }
  claim gathers(@halves[0], 0, @model) and (@width <= 16 or gathers(@halves[1], 1, @model))

// The column accepts any digit, or else just this byte.
spec fn accepts(halves: [Columns; 2], at: Int, is_digit: Bool, byte: u8) -> Bool {
  require 0 <= at < max_width

  (pattern, most) = (halves[at / 16].pattern[at % 16], halves[at / 16].most[at % 16])
  if is_digit { pattern == '0' and most == 9 } else { pattern == byte and most == 0 }
}

spec fn gathers(half: Columns, index: Int, model: Model) -> Bool {
  every place in 0..16 {
    is_source(half.sources[place], half.most, model.column_of(place) - 16 * index)
  }
}

// It's the digit's column, if that's in this half, and otherwise one that gives 0.
spec fn is_source(source: Int, most: [u8; 16], column: Int) -> Bool {
  if 0 <= column < 16 { source == column } else { 0 <= source < 16 and most[source] == 0 }
}

const numeral = ascii_set("0123456789.")
const unsupported = ascii_set("-eE")

// `line` has to be one that `ordinary_line.read_first` took. Returns none if it's too long, or a
// number is negative, has an exponent, needs rounding or has more than 8 digits in its units.
fn of_line(line: [u8], shape: ProofOnly<Shape>) -> Layout? {
  proved require shape.fits(line), shape.size == line.size
  claim if result is some(layout) { layout.model.line == line }

  width = try Width.of(line.size)
  if line.find_in(unsupported) is not none { return none }

  var halves = [Columns {}; 2]
  for at, byte in line {
    invariant every i in 0..at { accepts(halves, i, false, line[i]) }

    set_column(edit halves, at, false, byte)
  }

  (first, end) =
    try keep_digits(line, 0, units.wavelength_places, edit halves, proof_only(shape.first))
  (second, _) =
    try keep_digits(line, end, units.reflectance_places, edit halves, proof_only(shape.second))
  spec model = Model { line, shape }
  prove every at in 0..width { accepts(halves, at, model.is_kept(at), line[at]) }

  // Each half that's used has a column that gives 0.
  spec fixed = if model.is_kept(0) { shape.first.point } else { 0 }
  prove fixed < 16 and accepts(halves, fixed, false, line[fixed])
  prove accepts(halves, width - 1, false, '\n')
  halves[0].sources = sources_of(halves[0].most, 0, first, second)
  halves[1].sources = sources_of(halves[1].most, 1, first, second)
  Layout { width, halves, model: proof_only(model) }
}

inline fn set_column(edit halves: [Columns; 2], at: Int, is_digit: Bool, byte: u8) {
  require 0 <= at < max_width
  claim accepts(halves, at, is_digit, byte)
  claim every i in 0..max_width { i == at or is_unchanged(halves, old halves, i) }

  halves[at / 16].pattern[at % 16] = if is_digit { '0' } else { byte }
  halves[at / 16].most[at % 16] = if is_digit { 9 } else { 0 }
}

spec fn is_unchanged(now: [Columns; 2], was: [Columns; 2], at: Int) -> Bool {
  require 0 <= at < max_width

  now[at / 16].pattern[at % 16] == was[at / 16].pattern[at % 16]
    and now[at / 16].most[at % 16] == was[at / 16].most[at % 16]
}

// The columns of a number's 8 digits, or -1 for a digit that isn't written.
type DigitColumns = [Int; 8]

// Lets the digits of the next number after `from` vary. Returns their columns, and where it ends.
fn keep_digits(
  line: [u8],
  from: Int,
  places: Places,
  edit halves: [Columns; 2],
  parts: ProofOnly<Numeral>,
) -> (DigitColumns, Int)? {
  proved require parts.fits(line), parts.letter == parts.end < line.size <= max_width
  proved require 0 <= from <= parts.start, line[parts.start] != '-'
  proved require every at in from..parts.start { line[at] is not '0'..='9' | '.' }
  proved require line[parts.end] is not '0'..='9' | '.'
  claim if result is some((columns, end)) {
    end == parts.end
      and digit_columns.is_simple(parts, places, line)
      and (every place in 0..8 {
        columns[place] == digit_columns.column_of(parts, places, 7 - place)
      })
      and every at in 0..max_width {
        if digit_columns.is_kept(parts, places, at) {
          accepts(halves, at, true, 0)
        } else {
          is_unchanged(halves, old halves, at)
        }
      }
  }

  start = from + try line[from..].find_in(numeral)
  prove numeral.has(line[from..][parts.whole - from]) and start == parts.whole
  end = line.skip(start, numeral)
  prove end == parts.end
  point = start + line[start..end].find_or_end('.')
  var columns = [-1; 8]
  for at in start..end {
    invariant every i in start..at {
      i == point or digit_columns.is_kept(parts, places, i) or line[i] == '0'
    }

    invariant every place in 0..8 {
      column = digit_columns.column_of(parts, places, 7 - place)
      columns[place] == if column < at { column } else { -1 }
    }

    invariant every i in 0..max_width {
      if i < at and digit_columns.is_kept(parts, places, i) {
        accepts(halves, i, true, 0)
      } else {
        is_unchanged(halves, old halves, i)
      }
    }

    power = places + point - at - Int(at < point)
    if at != point and 0 <= power < 8 {
      columns[7 - power] = at
      set_column(edit halves, at, true, line[at])
    } else if line[at] is '1'..='9' {
      return none
    }
  }

  (columns, end)
}

fn sources_of(most: [u8; 16], index: Int, first: DigitColumns, second: DigitColumns) -> [u8; 16] {
  claim if most.has(0) {
    every place in 0..16 {
      is_source(
        result[place],
        most,
        (if place < 8 { first[place] } else { second[place - 8] }) - 16 * index,
      )
    }
  }

  var sources = [u8(0); 16]
  zero = most.find(0) else return sources
  for place in 0..16 {
    column = (if place < 8 { first[place] } else { second[place - 8] }) - 16 * index
    sources[place] = u8(if 0 <= column < 16 { column } else { zero })
  }

  sources
}

const slot_count = 64

// The layouts that a file has had. A line finds its own by where it has bytes that aren't digits.
pub type Layouts { slots: List<Layout?> } where slots.size == slot_count

pub fn Layouts.new() -> Layouts { Layouts { slots: List.filled(slot_count, none) } }

// `line` has to be one that `ordinary_line.read_first` took.
pub fn Layouts.learn(edit self, line: [u8], shape: ProofOnly<Shape>) {
  proved require shape.fits(line), shape.size == line.size

  layout = of_line(line, shape) else return
  @slots[slot_of(masks.bitmask_x32(k => k < line.size and not line[k].is_digit()))] = layout
}

inline fn slot_of(other_bytes: u32) -> Int { Int((other_bytes *% 0x9e37_79b1) >> 26) }

pub data Progress { lines: Size = 0, bytes: Size = 0 }

// Reads lines from the start of `text` for as long as it knows their layouts. It may leave the last
// `max_width` bytes.
pub fn Layouts.read(
  self,
  text: [u8],
  edit wavelengths: List<Wavelength>,
  edit values: List<Reflectance>,
) -> Progress {
  spec was = Readings { wavelengths: old wavelengths, values: old values }

  // Each line that's passed over adds one reading, and it's the one that the line spells.
  claim adds(text, 0, result.bytes, was, Readings { wavelengths, values })
  claim values.size == old values.size + result.lines
  claim terminates

  var done = Progress {}
  while done.bytes + max_width <= text.size {
    // The lists have gained just the lines that are behind it.
    invariant adds(text, 0, done.bytes, was, Readings { wavelengths, values })
    decreases text.size - done.bytes

    layout = @slots[look_up(text, done.bytes).slot] else break
    spec earlier = Readings { wavelengths, values }
    count = layout.read_batches(text[done.bytes..], edit wavelengths, edit values)
    spec then = Readings { wavelengths, values }
    proof records.rest_joins(text, done.bytes, count * layout.width, was, earlier, then)
    done.bytes += count * layout.width
    ragged = @read_ragged(text[done.bytes..], edit wavelengths, edit values)
    proof records.rest_joins(text, done.bytes, ragged.bytes, was, then, Readings {
      wavelengths,
      values,
    })

    done = Progress { lines: done.lines + count + ragged.lines, bytes: done.bytes + ragged.bytes }
    if ragged.lines < batch.size { break }
  }

  done
}

data Guess { slot: Int, width: Int }

// A line that's too long gets a width of 33, and no layout will suit it.
inline fn look_up(text: [u8], at: Size) -> Guess {
  require at + max_width <= text.size
  claim 1 <= result.width <= max_width + 1
  claim result.width > max_width or text[at + result.width - 1] == '\n'
  claim every k in 0..result.width - 1 { text[at + k] != '\n' }

  feeds = masks.bitmask_x32(k => text[at + k] == '\n')
  other_bytes = masks.bitmask_x32(k => (text[at + k] ^ '0') > 9)
  Guess { slot: slot_of(other_bytes & (feeds ^ (feeds -% 1))), width: feeds.trailing_zeros() + 1 }
}

// Reads up to one batch of lines, which may each have a different layout.
simd fn Layouts.read_ragged(
  self,
  text: [u8],
  edit wavelengths: List<Wavelength>,
  edit values: List<Reflectance>,
) -> Progress {
  spec was = Readings { wavelengths: old wavelengths, values: old values }
  claim adds(text, 0, result.bytes, was, Readings { wavelengths, values })
  claim values.size == old values.size + result.lines and result.lines <= result.bytes

  var digits: batch.Digits = [[0; 64]; 4], lines: Size = 0, at: Size = 0
  spec var starts: List<Int> = [0]
  while lines < batch.size and at + max_width <= text.size {
    invariant starts.size == lines + 1 and starts[0] == 0 and starts[lines] == at
    invariant every line in 0..lines {
      has_digits(digits, line, text, starts[line], starts[line + 1])
    }

    guess = look_up(text, at)
    layout = @slots[guess.slot] else break
    found = digits_of_line(text, at, layout) else break
    spec earlier = digits
    set_line(edit digits, lines, found)
    proof {
      layout_reads(layout, text, at, digits, lines)
      line_ends_at_feed(digits, lines, text, at, at + layout.width)
      prove every line in 0..lines {
        has_digits(digits, line, text, starts[line], starts[line + 1])
      } by {
        line_is_kept(earlier, digits, line, text, starts[line], starts[line + 1])
      }
    }

    at += guess.width
    lines += 1
    spec starts = starts + [Int(at)]
  }

  push_lines(digits, lines, edit wavelengths, edit values, proof_only(Origin { text, starts }))
  Progress { lines, bytes: at }
}

inline fn set_line(edit digits: batch.Digits, line: Size, found: [u8; 16]) {
  require line < batch.size
  claim every other in 0..batch.size {
    every place in 0..16 {
      batch.digit_of_line(digits, other, place)
        == if other == line { found[place] } else { batch.digit_of_line(old digits, other, place) }
    }
  }

  for k in 0..16 { digits[line % 4][line / 4 * 16 + k] = found[k] }
}

// Where a batch's lines start, and then where the last one ends.
spec data Origin { text: List<u8>, starts: List<Int> }

// Adds the readings of a batch's first `count` lines.
inline fn push_lines(
  digits: batch.Digits,
  count: Size,
  edit wavelengths: List<Wavelength>,
  edit values: List<Reflectance>,
  origin: ProofOnly<Origin>,
) {
  spec was = Readings { wavelengths: old wavelengths, values: old values }
  spec starts = origin.starts
  proved require count <= batch.size, starts.size == count + 1, 0 <= starts[0] <= origin.text.size
  proved require every line in 0..count {
    has_digits(digits, line, origin.text, starts[line], starts[line + 1])
  }

  claim adds(origin.text, starts[0], starts[count], was, Readings { wavelengths, values })
  claim values.size == old values.size + count

  batch.push(digits, edit wavelengths, edit values)
  proof records.adds_lines(origin.text, starts, count, was, Readings { wavelengths, values })
  unused = batch.size - count
  wavelengths.truncate(wavelengths.size - unused)
  values.truncate(values.size - unused)
}

// Returns none if the line doesn't have this layout.
inline fn digits_of_line(text: [u8], at: Size, layout: Layout) -> [u8; 16]? {
  require at + max_width <= text.size
  claim if result is some(digits) {
    layout.suits(text, at)
      and every place in 0..16 { digits[place] == layout.gathered(text, at, place) }
  }

  var digits = [u8(0); 16]
  var misfits = add_half(text, at, layout.halves[0], edit digits)
  if layout.width > 16 {
    misfits |= add_half(text, at + 16, layout.halves[1], edit digits)
  }

  if misfits == 0 { digits } else { none }
}

// Returns a bit for each byte that doesn't suit its column.
inline fn add_half(text: [u8], at: Size, columns: Columns, edit digits: [u8; 16]) -> u16 {
  require at + 16 <= text.size
  claim if result == 0 { columns.suit(text, at) }
  claim every place in 0..16 {
    digits[place] == (old digits)[place] | columns.gathered(text, at, place)
  }

  var bytes = [u8(0); 16]
  for k in 0..16 { bytes[k] = text[at + k] ^ columns.pattern[k] }
  for k in 0..16 { digits[k] |= bytes[Int(columns.sources[k] & 15)] }
  masks.bitmask_x16(k => bytes[k] > columns.most[k])
}

// Reads batches of lines from the start of `text` for as long as they have this layout, and returns
// how many lines that was. It stops a little short of the end.
fn Layout.read_batches(
  self,
  text: [u8],
  edit wavelengths: List<Wavelength>,
  edit values: List<Reflectance>,
) -> Size {
  spec was = Readings { wavelengths: old wavelengths, values: old values }
  claim adds(text, 0, result * @width, was, Readings { wavelengths, values })
  claim values.size == old values.size + result

  if @width <= 16 {
    read_narrow(self, text, edit wavelengths, edit values)
  } else {
    read_wide(self, text, edit wavelengths, edit values)
  }
}

simd fn read_narrow(
  layout: Layout,
  text: [u8],
  edit wavelengths: List<Wavelength>,
  edit values: List<Reflectance>,
) -> Size {
  proved require layout.width <= 16
  spec was = Readings { wavelengths: old wavelengths, values: old values }
  claim adds(text, 0, result * layout.width, was, Readings { wavelengths, values })
  claim values.size == old values.size + result

  read_all(layout, false, text, edit wavelengths, edit values)
}

simd fn read_wide(
  layout: Layout,
  text: [u8],
  edit wavelengths: List<Wavelength>,
  edit values: List<Reflectance>,
) -> Size {
  proved require layout.width > 16
  spec was = Readings { wavelengths: old wavelengths, values: old values }
  claim adds(text, 0, result * layout.width, was, Readings { wavelengths, values })
  claim values.size == old values.size + result

  read_all(layout, true, text, edit wavelengths, edit values)
}

inline fn read_all(
  layout: Layout,
  is_wide: Bool,
  text: [u8],
  edit wavelengths: List<Wavelength>,
  edit values: List<Reflectance>,
) -> Size {
  proved require is_wide == (layout.width > 16)
  spec was = Readings { wavelengths: old wavelengths, values: old values }
  claim adds(text, 0, result * layout.width, was, Readings { wavelengths, values })
  claim values.size == old values.size + result

  width = layout.width
  var at: Size = 0, count: Size = 0
  while at + (batch.size - 1) * width + max_width <= text.size {
    invariant at == count * width and values.size == old values.size + count

    var digits: batch.Digits = [[0; 64]; 4]
    if not gather_batch(layout, is_wide, text, at, edit digits) { break }

    spec starts = range_list(0, batch.size + 1).map(line => at + line * width)
    prove every line in 0..batch.size {
      has_digits(digits, line, text, starts[line], starts[line + 1])
    } by {
      layout_reads(layout, text, at + line * width, digits, line)
    }

    spec then = Readings { wavelengths, values }
    push_lines(
      digits,
      batch.size,
      edit wavelengths,
      edit values,
      proof_only(Origin { text, starts }),
    )
    proof records.additions_join(text, 0, at, at + batch.size * width, was, then, Readings {
      wavelengths,
      values,
    })

    at += batch.size * width
    count += batch.size
  }

  count
}

// Returns whether all the lines of the batch at `at` have this layout.
inline fn gather_batch(
  layout: Layout,
  is_wide: Bool,
  text: [u8],
  at: Size,
  edit digits: batch.Digits,
) -> Bool {
  require at + (batch.size - 1) * layout.width + max_width <= text.size
  proved require is_wide == (layout.width > 16)
  claim if result {
    every line in 0..batch.size { layout.fills(text, at + line * layout.width, digits, line) }
  }

  width = layout.width
  var highest = [[u8(0); 64]; 2]
  for row in 0..4 {
    // The rows so far hold their own lines' digits.
    invariant every line in 0..batch.size {
      if line % 4 < row {
        layout.is_in(text, at + line * width, digits[line % 4], highest, line / 4)
      }
    }

    digits[row] = gather_row(layout, is_wide, text, at + row * width, edit highest)
    prove every line in 0..batch.size {
      if line % 4 <= row {
        layout.is_in(text, at + line * width, digits[line % 4], highest, line / 4)
      }
    } by {
      if line % 4 == row {
        prove at + line * width == at + row * width + line / 4 * 4 * width
      }
    }
  }

  if not suits(highest[0], layout.halves[0]) { return false }
  if is_wide and not suits(highest[1], layout.halves[1]) { return false }
  prove every line in 0..batch.size { layout.fills(text, at + line * width, digits, line) } by {
    line_is_filled(layout, text, at + line * width, digits, highest, line)
  }

  true
}

inline fn gather_row(
  layout: Layout,
  is_wide: Bool,
  text: [u8],
  at: Size,
  edit highest: [[u8; 64]; 2],
) -> [u8; 64] {
  require at + 12 * layout.width + max_width <= text.size
  proved require is_wide == (layout.width > 16)
  claim has_risen(old highest, highest)
  claim every quarter in 0..4 {
    layout.is_in(text, at + quarter * 4 * layout.width, result, highest, quarter)
  }

  var digits = digits_at(text, at, layout.width, layout.halves[0], edit highest[0])
  if is_wide {
    more = digits_at(text, at + 16, layout.width, layout.halves[1], edit highest[1])
    for k in 0..64 { digits[k] |= more[k] }
  }

  digits
}

// Each quarter of the result has the digits of one line. They're every fourth line from `at`.
inline fn digits_at(
  text: [u8],
  at: Size,
  width: Width,
  columns: Columns,
  edit highest: [u8; 64],
) -> [u8; 64] {
  require at + 12 * width + 16 <= text.size
  claim every k in 0..64 { highest[k] >= (old highest)[k] }
  claim every quarter in 0..4 {
    every k in 0..16 {
      result[16 * quarter + k] == columns.gathered(text, at + quarter * 4 * width, k)
        and highest[16 * quarter + k] >= columns.byte(text, at + quarter * 4 * width, k)
    }
  }

  var bytes = [u8(0); 64], digits = [u8(0); 64]
  for k in 0..64 { bytes[k] = text[at + k / 16 * 4 * width + k % 16] }
  for k in 0..64 { bytes[k] ^= columns.pattern[k % 16] }
  for k in 0..64 { highest[k] = max(highest[k], bytes[k]) }
  for k in 0..64 {
    digits[k] = bytes[(k & 48) + Int(columns.sources[k % 16] & 15)]
  }

  digits
}

inline fn suits(highest: [u8; 64], columns: Columns) -> Bool {
  claim if result {
    every k in 0..64 { highest[k] <= columns.most[k % 16] }
  }

  var misfits: u64 = 0
  for k in 0..64 {
    misfits |= if highest[k] > columns.most[k % 16] { u64(1) << k } else { 0 }
  }

  misfits == 0
}
