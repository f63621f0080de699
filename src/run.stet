// A run's own sheet: the instrument's uncertainty and decimal mark, the readings to skip, and where
// each sample piece sat in the chamber.
import ./reader { DecimalMark }
import ./sheet { Line }
import ./skip { Stretch }
import ./units { Percentage }

pub data Run {
  uncertainty: Percentage,
  decimal_mark: DecimalMark = :point,  // in the spectra, and nowhere else
  skips: List<Stretch> = [],  // one for each line, in the sheet's order
  rows: List<List<Text?>>,  // The names of the positions. A none is a place that holds no piece.
}

// A position's spectrum is in the file that's named for it.
const spectrum_ending = ".csv"

pub fn spectrum_name(position: Str) -> Text { position + spectrum_ending }

// The files that look like spectra, in any case, but aren't those of these positions.
pub fn unplaced_spectra(files: [Text], positions: [Str]) -> List<Text> {
  placed = Set.of(positions)
  files.filter(file => {
    is_placed = file.strip_suffix(spectrum_ending) is some(position) and placed.has(position)
    not is_placed and file.ends_with_no_case_ascii(spectrum_ending)
  })
}

spec fn names_in(places: [Text?]) -> [Text] { places.filter_map(place => place) }

// The positions that come before a place, in reading order.
pub spec fn Run.names_before(self, row: Int, column: Int) -> [Text] {
  require 0 <= row <= @rows.size, column == 0 or row < @rows.size and 0 <= column <= @rows[row].size

  above = @rows[..row].flat_map(places => names_in(places))
  if column == 0 { above } else { above + names_in(@rows[row][..column]) }
}

pub spec fn Run.names(self) -> [Text] { @names_before(@rows.size, 0) }

pub proof fn position_is_listed(run: Run, row: Int, column: Int) {
  require 0 <= row < run.rows.size, 0 <= column < run.rows[row].size
  claim if run.rows[row][column] is some(name) {
    run.names().get(run.names_before(row, column).size) == name
  }

  places = run.rows[row]
  prove places == places[..column] + [places[column]] + places[column + 1..]
}

// In reading order.
pub fn Run.positions(self) -> List<Str> {
  claim result == @names()

  var names = List<Str>()
  for row, places in @rows {
    for column, place in places {
      invariant names == @names_before(row, column)

      if place is some(name) { names.push(name) }
    }
  }

  names
}

pub fn parse(text: Str) -> Run {
  var uncertainty: Percentage? = none, rows = List<List<Text?>>(), names = Set<Text>()
  var decimal_mark = DecimalMark.point, skips = List<Stretch>()
  sheet.each_line(text, line => {
    match line.words {
      ["uncertainty", amount] => {
        if uncertainty is not none { fail line.mistake("uncertainty is given twice") }
        uncertainty = line.percentage(amount)
      }
      ["decimal", "comma"] => {
        if decimal_mark is :comma { fail line.mistake("decimal comma is given twice") }
        decimal_mark = :comma
      }
      ["decimal", ..] => fail line.mistake("expected decimal comma")
      ["skip", from, to] => skips.push(read_stretch(line, from, to))
      ["skip", ..] => fail line.mistake("expected skip FROM TO")
      ["row", ..] => rows.push(read_row(line, edit names))
      else => fail line.mistake("expected uncertainty PERCENT, or row and the names of positions")
    }
  })

  if names.is_empty() { fail sheet.omission("the chamber has no positions") }
  Run {
    uncertainty: uncertainty else fail sheet.omission("uncertainty is missing"),
    decimal_mark,
    skips,
    rows,
  }
}

fn read_stretch(line: Line, from_word: Str, to_word: Str) -> Stretch {
  from = line.wavelength(from_word)
  to = line.wavelength(to_word)
  if from > to { fail line.mistake("a skip can't end below where it starts") }
  Stretch { from, to }
}

// Here only a # by itself begins a comment, or a piece that's labelled #2 would go unjudged.
fn read_row(line: Line, edit names: Set<Text>) -> List<Text?> {
  var row = List<Text?>()
  for index, word in line.text.words() {
    if index == 0 and word == "row" { continue }
    if word == "#" { break }
    if word == "." {
      row.push(none)
      continue
    }

    if not word.bytes.all(c => c.is_letter() or c.is_digit() or c is '-' | '_') {
      fail line.mistake("{word} isn't a name made of letters, digits, - and _")
    }

    // On a disk that ignores case, a1 and A1 would be judged by the same file.
    if names.has(word.lower_ascii()) { fail line.mistake("two positions are named {word}") }
    names.add(word.lower_ascii())
    row.push("{word}")
  }

  row
}
