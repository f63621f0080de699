// A customer's order: named bands of wavelengths, and the limits on each.
import ./sheet { Line }
import ./units { Percentage, Wavelength }

// The peak is the highest reflectance in a band, the dip the lowest, and the ripple their
// difference.
pub type Statistic = average | peak | dip | ripple

pub table Direction | symbol: Str {
  at_most           | "<="
  at_least          | ">="
}

pub data Limit { statistic: Statistic, direction: Direction, value: Percentage }
pub data Band { name: Text, from: Wavelength, to: Wavelength, limits: List<Limit> } where from < to

pub data Order {
  max_gap: Wavelength,  // A band isn't fully measured if two readings are further apart than this.
  bands: List<Band>,
}

pub fn parse(text: Str) -> Order {
  // An order that asked for nothing would pass every piece.
  claim if succeeds { result.bands.size > 0 }
  claim if succeeds {
    every band in result.bands { band.limits.size > 0 }
  }

  var max_gap: Wavelength? = none, bands = List<Band>()
  sheet.each_line(text, line => {
    match line.words {
      ["max-gap", gap] => {
        if max_gap is not none { fail line.mistake("max-gap is given twice") }
        max_gap = line.wavelength(gap)
        if max_gap == 0 { fail line.mistake("max-gap has to be more than 0") }
      }
      ["band", name, from, to] => {
        if bands.any(band => band.name == name) { fail line.mistake("two bands are named {name}") }
        bands.push(read_band(line, name, from, to))
      }
      [statistic, symbol, value] if symbol.starts_with("<") or symbol.starts_with(">") => {
        limit = read_limit(line, statistic, symbol, value)
        edit band = bands.last() else fail line.mistake("a limit needs a band above it")
        band.limits.push(limit)
      }
      else => fail line.mistake("expected max-gap NM, band NAME FROM TO, or a limit like peak <= 1")
    }
  })

  if bands.is_empty() { fail sheet.omission("the order has no bands") }
  if bands.first_where(band => band.limits.is_empty()) is some(band) {
    fail sheet.omission("band {band.name} has no limits")
  }

  Order { max_gap: max_gap else fail sheet.omission("max-gap is missing"), bands }
}

fn read_band(line: Line, name: Str, from_word: Str, to_word: Str) -> Band {
  from = line.wavelength(from_word)
  to = line.wavelength(to_word)
  if from >= to { fail line.mistake("a band has to end above where it starts") }
  Band { name, from, to, limits: [] }
}

fn read_limit(line: Line, name: Str, symbol: Str, number: Str) -> Limit {
  statistic =
    Statistic.from_name(name) else fail line.mistake("{name} isn't average, peak, dip or ripple")
  direction = Direction.all.first_where(direction => direction.symbol == symbol)
    else fail line.mistake("{symbol} isn't <= or >=")
  Limit { statistic, direction, value: line.percentage(number) }
}
