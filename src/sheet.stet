// The layout of the files that people write by hand: lines of words, with # before a comment.
import ./units { Percentage, Wavelength }

pub data Line {
  number: Int,
  words: List<Str>,  // as far as the first #
  text: Str,         // the whole line, with any comment
}

pub data Mistake { line_number: Int?, message: Text }

// Only some editors end a line at these, so what follows one may or may not be meant as a comment.
const doubtful_breaks: List<Text> = ["\u{b}", "\u{c}", "\u{85}", "\u{2028}", "\u{2029}"]

// Leaves out the lines that have no words. A lone CR ends a line too, as it does in an editor.
pub fn each_line(text: Str, handle: fn(Line) fails Mistake) {
  for index, whole in text.lines().flat_map(piece => piece.split('\r').list()) {
    (code, rest) = whole.cut('#')
    line = Line { number: index + 1, words: code.words().list(), text: whole }
    if not code.is_blank() { handle(line) }
    if rest is some(comment) and doubtful_breaks.any(mark => comment.contains(mark)) {
      fail line.mistake("a comment can't hold a line break other than CR or LF")
    }
  }
}

pub fn Line.mistake(self, message: Str) -> Mistake { Mistake { line_number: @number, message } }

pub fn Line.wavelength(self, word: Str) -> Wavelength {
  units.read_wavelength(word)
    else fail @mistake("{word} isn't a number from 0 to 1000000, with at most 3 decimals")
}

pub fn Line.percentage(self, word: Str) -> Percentage {
  units.read_percentage(word)
    else fail @mistake("{word} isn't a number from 0 to 100, with at most 6 decimals")
}

// A mistake that isn't on any one line.
pub fn omission(message: Str) -> Mistake { Mistake { line_number: none, message } }
