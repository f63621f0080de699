// Runs of lines that are all readings, which is what vectors read.
import ../notation { Readings, is_reading }
import ../record { Record }
import ../units { Reflectance, Wavelength }

// `text` has one line for each of these readings, and nothing else.
pub spec fn spells(text: [u8], wavelengths: [Wavelength], values: [Reflectance]) -> Bool {
  decreases values.size

  if wavelengths.size != values.size { return false }
  if values.size == 0 { return text.size == 0 }
  feed = text.find('\n') else return false
  is_reading(text[..feed + 1], Record {
    wavelength: wavelengths[0],
    value: values[0],
    is_rounded: false,
  }) and spells(text[feed + 1..], wavelengths[1..], values[1..])
}

// `now` has the readings of `was`, and then those of the lines in `text[from..to]`.
pub spec fn adds(text: [u8], from: Int, to: Int, was: Readings, now: Readings) -> Bool {
  opaque

  0 <= from <= to <= text.size
    and was.wavelengths.is_prefix_of(now.wavelengths)
    and was.values.is_prefix_of(now.values)
    and spells(
      text[from..to],
      now.wavelengths[was.wavelengths.size..],
      now.values[was.values.size..],
    )
}

pub proof fn adds_nothing(text: [u8], at: Int, readings: Readings) {
  require 0 <= at <= text.size
  claim adds(text, at, at, readings, readings)
}

pub proof fn adds_line(text: [u8], from: Int, to: Int, was: Readings, record: Record) {
  require 0 <= from <= to <= text.size, is_reading(text[from..to], record), not record.is_rounded
  claim adds(text, from, to, was, was.and_then(record))
}

proof fn spellings_join(text: [u8], these: Readings, more: [u8], those: Readings) {
  require spells(text, these.wavelengths, these.values),
    spells(more, those.wavelengths, those.values)
  decreases these.values.size
  claim spells(text + more, these.wavelengths + those.wavelengths, these.values + those.values)

  if these.values.size > 0 and text.find('\n') is some(feed) {
    rest = Readings { wavelengths: these.wavelengths[1..], values: these.values[1..] }
    spellings_join(text[feed + 1..], rest, more, those)
  }
}

pub proof fn additions_join(
  text: [u8],
  from: Int,
  at: Int,
  to: Int,
  was: Readings,
  then: Readings,
  now: Readings,
) {
  require adds(text, from, at, was, then), adds(text, at, to, then, now)
  claim adds(text, from, to, was, now)

  these = Readings {
    wavelengths: then.wavelengths[was.wavelengths.size..],
    values: then.values[was.values.size..],
  }

  those = Readings {
    wavelengths: now.wavelengths[then.wavelengths.size..],
    values: now.values[then.values.size..],
  }

  spellings_join(text[from..at], these, text[at..to], those)
}

// The same, when the later lines were read from the rest of the text.
pub proof fn rest_joins(
  text: [u8],
  at: Int,
  bytes: Int,
  was: Readings,
  then: Readings,
  now: Readings,
) {
  require 0 <= at <= text.size, adds(text, 0, at, was, then), adds(text[at..], 0, bytes, then, now)
  claim adds(text, 0, at + bytes, was, now) and at + bytes <= text.size

  additions_join(text, 0, at, at + bytes, was, then, now)
}

pub spec fn record_after(was: Readings, now: Readings, line: Int) -> Record {
  Record {
    wavelength: now.wavelengths.get(was.wavelengths.size + line) else 0,
    value: now.values.get(was.values.size + line) else 0,
    is_rounded: false,
  }
}

pub spec fn first_after(was: Readings, now: Readings, count: Int) -> Readings {
  require 0 <= count <= now.wavelengths.size - was.wavelengths.size,
    count <= now.values.size - was.values.size

  Readings {
    wavelengths: now.wavelengths[..was.wavelengths.size + count],
    values: now.values[..was.values.size + count],
  }
}

pub proof fn adds_lines(text: [u8], starts: [Int], count: Int, was: Readings, now: Readings) {
  require 0 <= count < starts.size, 0 <= starts[0] <= text.size
  require was.wavelengths.is_prefix_of(now.wavelengths), was.values.is_prefix_of(now.values)
  require count <= now.wavelengths.size - was.wavelengths.size,
    count <= now.values.size - was.values.size
  require every line in 0..count {
    0 <= starts[line] <= starts[line + 1] <= text.size
      and is_reading(text[starts[line]..starts[line + 1]], record_after(was, now, line))
  }

  decreases count
  claim adds(text, starts[0], starts[count], was, first_after(was, now, count))

  if count > 0 {
    (then, record) = (first_after(was, now, count - 1), record_after(was, now, count - 1))
    adds_lines(text, starts, count - 1, was, now)
    additions_join(
      text,
      starts[0],
      starts[count - 1],
      starts[count],
      was,
      then,
      then.and_then(record),
    )
  }
}
