// Reads the two-column file that an instrument writes a spectrum in, a chunk at a time.
import ./layout { Layouts }
import ./row { Fault, Row }
import ./scan
import ./spectrum { Spectrum }
import ./units { Reflectance, Wavelength }

// One bad line spoils the whole file, since the reading that it hides could be the worst one.
pub data Damage { line_number: Int, fault: Fault }

const byte_order_mark = "\u{feff}"

pub type Reader {
  wavelengths: List<Wavelength> = [],
  values: List<Reflectance> = [],
  is_rounded: Bool = false,
  lines_read: Int = 0,
  // This many readings are known to be in order. The rest are from the last lines that were read,
  // with no other line among them.
  in_order: Size = 0,
  layouts: Layouts = Layouts(),
  // Each time that vectors read nothing, more lines are read without them before the next try. So a
  // file that they can't read loses little.
  pause: Int = 1,
  lines_to_wait: Int = 1,
}
  claim @in_order <= @wavelengths.size
  claim every i in 1..@in_order {
    if @wavelengths[0] > @wavelengths[1] {
      @wavelengths[i - 1] > @wavelengths[i]
    } else {
      @wavelengths[i - 1] < @wavelengths[i]
    }
  }

const longest_pause = 256

// Lines are seldom shorter than this, and the lists still grow if they are.
const usual_line_size = 12

pub fn Reader.new(file_size: Size) -> Reader {
  var reader = Reader {}
  reader.wavelengths.reserve(file_size / usual_line_size)
  reader.values.reserve(file_size / usual_line_size)
  reader
}

// Reads whole lines from the start of `chunk`, and returns how many bytes they took. The next chunk
// has to begin with the rest. It takes at least one line, if the chunk has one.
pub fn Reader.add(edit self, chunk: [u8], is_last: Bool) -> Size {
  var at: Size = 0
  while at < chunk.size {
    if @lines_to_wait == 0 {
      done = @layouts.read(chunk[at..], edit @wavelengths, edit @values)
      @lines_read += done.lines
      at += done.bytes
      if not is_last and at > 0 and chunk.size - at < layout.max_width { break }
      @pause = if done.lines > 0 { 1 } else { min(2 * @pause, longest_pause) }
      @lines_to_wait = @pause
      continue
    }

    size = @add_line(chunk[at..], is_last) else break
    at += size
  }

  @check_order()
  at
}

// Returns the size of the first line of `text`, or none if its end is still to come.
inline fn Reader.add_line(edit self, text: [u8], is_last: Bool) -> Size? {
  line = row.read_first(text) else return @add_unusual_line(text, is_last)
  @push(line.row)
  @lines_to_wait -= 1
  if @lines_to_wait == 0 { @layouts.learn(text[..line.size], line.shape) }
  line.size
}

fn Reader.add_unusual_line(edit self, text: [u8], is_last: Bool) -> Size? {
  (whole, rest) = text.cut('\n')
  if rest is none and not is_last { return none }

  @check_order()
  unmarked = if @lines_read == 0 { whole.strip_prefix(byte_order_mark) else whole } else { whole }
  line = unmarked.trim()
  if row.is_ignored(line, is_at_top: @values.is_empty()) {
    @lines_read += 1
  } else {
    @push(row.read(line) catch fault { fail Damage { line_number: @lines_read + 1, fault } })
  }

  min(whole.size + 1, text.size)
}

inline fn Reader.push(edit self, found: Row) {
  @wavelengths.push(found.wavelength)
  @values.push(found.value)
  if found.is_rounded { @is_rounded = true }
  @lines_read += 1
}

// Many instruments scan from long wavelengths to short ones.
fn is_falling(wavelengths: [Wavelength]) -> Bool {
  wavelengths.size > 1 and wavelengths[0] > wavelengths[1]
}

fn Reader.check_order(edit self) {
  from = max(@in_order - 1, 0)
  @in_order = from + scan.count_in_order(@wavelengths[from..], is_falling(@wavelengths))
  if @in_order < @wavelengths.size {
    later_lines = @wavelengths.size - @in_order - 1
    fail Damage { line_number: @lines_read - later_lines, fault: :out_of_order }
  }
}

pub fn Reader.finish(take self) -> Spectrum {
  @check_order()
  var wavelengths = take @wavelengths, values = take @values
  if is_falling(wavelengths) {
    wavelengths.reverse()
    values.reverse()
  }

  Spectrum(wavelengths, values, @is_rounded)
}

pub fn parse(file: [u8]) -> Spectrum {
  var reader = Reader(file.size)
  _ = reader.add(file, is_last: true)
  reader.finish()
}
