const tolerances = Tolerances { max_gap: 10, uncertainty: 2 }

fn spectrum_of(readings: [(Wavelength, Reflectance)]) -> Spectrum {
  Spectrum(readings.map(pair => pair.0), readings.map(pair => pair.1))
}

// Surveys the band from 100 to 120.
fn survey_of(readings: [(Wavelength, Reflectance)]) -> Survey {
  measure(spectrum_of(readings), Window { from: 100, to: 120 }, tolerances)
}

fn exactly(value: Int) -> Bounds { Bounds { low: value, high: value } }

test "readings on both edges give exact figures, whatever lies beyond them" {
  expect survey_of([(50, -999), (100, 10), (110, 30), (120, 10), (170, 999)]) == Survey {
    flaw: none,
    average: exactly(20),
    peak: exactly(30),
    dip: exactly(10),
    ripple: exactly(20),
  }
}

test "crowded readings don't outvote sparse ones" {
  crowded = survey_of([(100, 0), (101, 0), (102, 0), (103, 0), (110, 0), (120, 80)])
  expect crowded.average == exactly(20)
  expect survey_of([(100, 0), (110, 0), (120, 80)]).average == exactly(20)
}

test "a straight slope averages to its middle, wherever it's read" (steps: [u8; 30], start: u8) {
  var readings = List<(Wavelength, Reflectance)>(), at = 91 + Int(start % 10)
  for step in steps {
    readings.push((Wavelength(at), Reflectance(7 * at)))
    at += 1 + Int(step % 10)
  }

  expect survey_of(readings).average == exactly(7 * 110)
}

test "an edge between two readings widens the figures" {
  found = survey_of([(97, 0), (106, 10), (115, 10), (125, 50)])
  expect found.peak == Bounds { low: 10, high: 30 }
  expect found.dip == Bounds { low: 3, high: 10 }
  expect found.ripple == Bounds { low: 0, high: 27 }
  expect found.average == Bounds { low: 11, high: 12 }
}

test "each way of not being fully measured" {
  expect survey_of([]).flaw == :no_readings
  expect survey_of([(99, 1), (121, 1)]).flaw == :no_readings
  expect survey_of([(101, 1), (110, 1), (120, 1)]).flaw == :starts_at(101)
  expect survey_of([(100, 1), (110, 1), (119, 1)]).flaw == :stops_at(119)
  expect survey_of([(100, 1), (111, 1), (120, 1)]).flaw == :gap(11)
  expect survey_of([(90, 1), (101, 1), (110, 1), (120, 1)]).flaw == :gap(11)
  expect survey_of([(100, 1), (110, 1), (119, 1), (130, 1)]).flaw == :gap(11)
  expect survey_of([(100, 1), (110, -3), (120, 1)]).flaw == :impossible(-3)
  expect survey_of([(99, -3), (105, 1), (110, 1), (120, 1)]).flaw == :impossible(-3)
  expect survey_of([(100, 1), (110, 100_000_003), (120, 1)]).flaw == :impossible(100_000_003)
}

test "noise within the uncertainty isn't impossible" {
  expect survey_of([(100, -2), (110, 100_000_002), (120, 1)]).flaw is none
}

test "the extremes include both edges, and a tie goes to the shortest wavelength" {
  piece = spectrum_of([(99, 0), (100, 1), (105, 1), (110, 5), (120, 9), (121, 99)])
  expect extremes(piece, Window { from: 100, to: 120 }) == Extremes {
    lowest: Reading { wavelength: 100, value: 1 },
    highest: Reading { wavelength: 120, value: 9 },
  }

  expect extremes(piece, Window { from: 111, to: 119 }) is none
}

test "the widest band with the largest readings doesn't overflow" {
  piece = spectrum_of([(0, -1_000_000_000), (500_000_000, 1_000_000_000), (1_000_000_000, 0)])
  loose = Tolerances { max_gap: 1_000_000_000, uncertainty: 1_000_000_000 }
  expect measure(piece, Window { from: 1, to: 999_999_999 }, loose).flaw is none
}
