// Spectra for tests, as the text of a file or already read.
import ./reader
import ./spectrum { Spectrum }

// A reading every `spacing` nanometers, from `first` to `last`.
pub fn lines(first: Int, last: Int, spacing: Int, value_at: fn(Int) -> Text) -> Text {
  var text = ""
  for nm in first..=last by spacing { text.add("{nm},{value_at(nm)}\n") }
  text
}

// The same, under a heading.
pub fn file(first: Int, last: Int, spacing: Int, value_at: fn(Int) -> Text) -> Text {
  "nm,%R\n" + lines(first, last, spacing, value_at)
}

// Reads a file that's written with blanks between its lines, as in "400,0.1 410,0.2".
pub fn parse(readings: Str) -> Spectrum { reader.parse("{readings} ".replace(" ", "\n")) }
