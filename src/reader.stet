// Reads the two-column file that an instrument writes a spectrum in, a chunk at a time.
import ./layout { Layouts }
import ./line_rules { Place }
import ./notation { Readings, Table, ends_line, is_sound }
import ./ordinary_line
import ./proofs/tables
import ./record { Fault, Record }
import ./scan
import ./spectrum { Spectrum }
import ./units { Reflectance, Wavelength }

// One bad line spoils the whole file, since the reading that it hides could be the worst one.
pub data Damage { line_number: Int, fault: Fault }

pub type DecimalMark = point | comma

// A Reader only knows decimal points, so a file's text goes through this first.
pub simd fn use_points(edit text: [u8], mark: DecimalMark) {
  claim text == notation.with_points(old text, mark)

  if mark is :point { return }
  for edit byte in text {
    byte = if byte == ',' { '.' } else { byte }
  }
}

pub type Reader {
  wavelengths: List<Wavelength> = [],
  values: List<Reflectance> = [],
  is_rounded: Bool = false,
  is_last_unended: Bool = false,  // whether the last reading's line has no line feed
  // The first text below a reading, as the damage that it will be if it turns out not to be a
  // footer. From there on, each line is read the slow way.
  footer: Damage? = none,
  lines_read: Int = 0,
  // This many readings are known to be in order. The rest are from the last lines that were read,
  // with no other line among them.
  in_order: Size = 0,
  layouts: Layouts = Layouts(),
  // Each time that vectors read nothing, more lines are read without them before the next try. So a
  // file that they can't read loses little.
  pause: Int = 1,
  lines_to_wait: Int = 1,
  pub readonly taken: ProofOnly<List<u8>> = proof_only([]),  // the file, as far as it's been read
}
  claim @pause >= 1
  claim @in_order <= @wavelengths.size
  claim every i in 1..@in_order {
    if @wavelengths[0] > @wavelengths[1] {
      @wavelengths[i - 1] > @wavelengths[i]
    } else {
      @wavelengths[i - 1] < @wavelengths[i]
    }
  }

const longest_pause = 256

// Lines are seldom shorter than this, and the lists still grow if they are.
const usual_line_size = 12

// It has just the readings of the lines that it has taken.
pub spec fn Reader.is_up_to_date(self) -> Bool {
  readings = Readings { wavelengths: @wavelengths, values: @values }
  has_footer = @footer is not none
  notation.table_of(@taken)
      == Table { readings, is_rounded: @is_rounded, has_footer, has_bad_line: false }
    and (if ends_line(@taken) { not @is_last_unended } else { @has_ended_readings() })
    and @lines_read >= 0
    and (@lines_read == 0) == (@taken.size == 0)
}

// It knows which of its readings are from lines that were ended.
spec fn Reader.has_ended_readings(self) -> Bool {
  count = @values.size - Int(@is_last_unended)
  0 <= count <= @wavelengths.size
    and notation.table_of(notation.ended_lines(@taken)).readings
      == Readings { wavelengths: @wavelengths[..count], values: @values[..count] }
}

// Some whole lines at the start of `text` are damaged, and it has taken those.
pub spec fn Reader.has_found_damage(self, text: [u8], is_last: Bool) -> Bool {
  not is_sound(@taken)
    and (ends_line(@taken) and @taken.is_prefix_of(text) or is_last and @taken == text)
}

pub fn Reader.new(file_size: Size) -> Reader {
  claim result.is_up_to_date() and result.taken.size == 0

  var reader = Reader {}
  reader.wavelengths.reserve(file_size / usual_line_size)
  reader.values.reserve(file_size / usual_line_size)
  reader
}

// Reads whole lines from the start of `chunk`, and returns how many bytes they took. The next chunk
// has to begin with the rest. It takes at least one line, if the chunk has one.
pub fn Reader.add(edit self, chunk: [u8], is_last: Bool) -> Size {
  proved require @is_up_to_date(), ends_line(@taken)
  claim if succeeds {
    result <= chunk.size
      and @taken == old @taken + chunk[..result]
      and @is_up_to_date()
      and if is_last { result == chunk.size } else { ends_line(@taken) }
  }

  claim if fails { @has_found_damage(old @taken + chunk, is_last) }
  claim terminates

  var at: Size = 0
  while at < chunk.size {
    // No byte is passed over without being accounted for.
    invariant at <= chunk.size and @taken == old @taken + chunk[..at] and @is_up_to_date()
    invariant ends_line(@taken) or is_last and at == chunk.size
    decreases (chunk.size - at, Int(@lines_to_wait == 0))

    if @lines_to_wait == 0 and @footer is none {
      done = @add_with_vectors(chunk[at..])
      at += done.bytes
      if not is_last and at > 0 and chunk.size - at < layout.max_width { break }
      @pause = if done.lines > 0 { 1 } else { min(2 * @pause, longest_pause) }
      @lines_to_wait = @pause
      continue
    }

    size = @add_line(chunk[at..], is_last) else break
    at += size
  }

  @check_order()
  at
}

inline fn Reader.add_with_vectors(edit self, text: [u8]) -> layout.Progress {
  proved require @is_up_to_date(), ends_line(@taken), @footer is none
  claim result.bytes <= text.size and @taken == old @taken + text[..result.bytes]
  claim @is_up_to_date() and ends_line(@taken)

  done = @layouts.read(text, edit @wavelengths, edit @values)
  proof tables.more_readings(@taken, text, done.bytes, Readings {
    wavelengths: @wavelengths,
    values: @values,
  })

  @lines_read += done.lines
  @taken = proof_only(@taken + text[..done.bytes])
  done
}

spec fn Reader.has_added_line(self, earlier: [u8], text: [u8], is_last: Bool, size: Size?) -> Bool {
  @is_up_to_date()
    and if size is some(bytes) {
      0 < bytes <= text.size
        and @taken == earlier + text[..bytes]
        and (ends_line(@taken) or is_last and bytes == text.size)
    } else {
      @taken == earlier and not is_last and not text.has('\n')
    }
}

// Returns the size of the first line of `text`, or none if its end is still to come.
inline fn Reader.add_line(edit self, text: [u8], is_last: Bool) -> Size? {
  proved require @is_up_to_date(), ends_line(@taken), text.size > 0
  claim if succeeds { @has_added_line(old @taken, text, is_last, result) }
  claim if fails { @has_found_damage(old @taken + text, is_last) }

  if @footer is not none { return @add_unusual_line(text, is_last) }
  line = ordinary_line.read_first(text) else return @add_unusual_line(text, is_last)

  // The file's table gains just this record.
  proof tables.one_more_reading(@taken, text[..line.size], line.record)
  @taken = proof_only(@taken + text[..line.size])
  @push(line.record)
  @lines_to_wait -= 1
  if @lines_to_wait == 0 { @layouts.learn(text[..line.size], line.shape) }
  line.size
}

// Without `inline`, a file that has a comment after every reading takes about 5% longer.
inline fn Reader.add_unusual_line(edit self, text: [u8], is_last: Bool) -> Size? {
  proved require @is_up_to_date(), ends_line(@taken), text.size > 0
  claim if succeeds { @has_added_line(old @taken, text, is_last, result) }
  claim if fails { @has_found_damage(old @taken + text, is_last) }

  (whole, rest) = text.cut('\n')
  if rest is none and not is_last { return none }

  @check_order()
  size = min(whole.size + 1, text.size)
  proof tables.one_more_line(@taken, whole, rest is not none)
  prove if rest is none { notation.ended_lines(@taken + whole) == @taken }
  prove @taken + text[..size] == if rest is none { @taken + whole } else { @taken + whole + ['\n'] }
  @taken = proof_only(@taken + text[..size])
  place = Place {
    is_first_line: @lines_read == 0,
    is_below_reading: not @values.is_empty(),
    footer: @footer?.fault,
  }

  match line_rules.kind_of(whole, place) {
    :reading(found) => {
      @push(found)
      @is_last_unended = rest is none
    }
    :ignored => @lines_read += 1
    :footer(fault) => {
      @footer = @first_damage(fault)
      @lines_read += 1
    }
    :damaged(fault) => fail @first_damage(fault)
  }

  size
}

// If the next line has this fault, the damage begins there, or with a footer above it.
fn Reader.first_damage(self, fault: Fault) -> Damage {
  @footer else Damage { line_number: @lines_read + 1, fault }
}

inline fn Reader.push(edit self, found: Record) {
  @wavelengths.push(found.wavelength)
  @values.push(found.value)
  if found.is_rounded { @is_rounded = true }
  @lines_read += 1
}

// Many instruments scan from long wavelengths to short ones.
fn is_falling(wavelengths: [Wavelength]) -> Bool {
  wavelengths.size > 1 and wavelengths[0] > wavelengths[1]
}

fn Reader.check_order(edit self) {
  claim if succeeds { @in_order == @wavelengths.size }
  claim if fails and @is_up_to_date() { not is_sound(@taken) }

  from = max(@in_order - 1, 0)
  @in_order = from + scan.count_in_order(@wavelengths[from..], is_falling(@wavelengths))
  if @in_order < @wavelengths.size {
    later_lines = @wavelengths.size - @in_order - 1
    fail Damage { line_number: @lines_read - later_lines, fault: :out_of_order }
  }
}

pub fn Reader.finish(take self) -> Spectrum {
  proved require @is_up_to_date()
  claim if succeeds {
    notation.is_spectrum_of(result, old @taken)
  } else {
    not is_sound(old @taken)
  }

  @check_order()
  var wavelengths = take @wavelengths, values = take @values

  // The file may have been cut off in the middle of that reading, and 99.5 mustn't count as 9.
  if @is_last_unended {
    _ = wavelengths.pop()
    _ = values.pop()
  }

  if is_falling(wavelengths) {
    wavelengths.reverse()
    values.reverse()
  }

  Spectrum(wavelengths, values, @is_rounded, omits_last: @is_last_unended)
}

pub fn parse(file: [u8]) -> Spectrum {
  // The spectrum has exactly the ended lines' readings, and only a damaged file is refused.
  claim if succeeds { notation.is_spectrum_of(result, file) } else { not is_sound(file) }
  claim terminates

  var reader = Reader(file.size)
  _ = reader.add(file, is_last: true) catch damage {
    proof tables.damage_stays(reader.taken, file)
    fail damage
  }

  reader.finish()
}
