test read_number {
  "12.5", 3                => Number { units: 12_500, is_rounded: false }
  "-.25", 6                => Number { units: -250_000, is_rounded: false }
  "+7.", 3                 => Number { units: 7000, is_rounded: false }
  "1.5E-02", 6             => Number { units: 15_000, is_rounded: false }
  "5.5e+2", 3              => Number { units: 550_000, is_rounded: false }
  "800.000000000000000", 3 => Number { units: 800_000, is_rounded: false }
  "799.9984741", 3         => Number { units: 799_998, is_rounded: true }
  "0.0005", 3              => Number { units: 1, is_rounded: true }
  "-0.0005", 3             => Number { units: -1, is_rounded: true }
  "9e-300", 6              => Number { units: 0, is_rounded: true }
  "0e32767", 6             => Number { units: 0, is_rounded: false }
  "1000", 6                => Number { units: max_units, is_rounded: false }
  "1000.0000005", 6        => none
  "1e300", 6               => none
}

test "what isn't a number is refused" {
  text = each("", "-", ".", "NaN", "1.2.3", "1e", "e5", "1e1.5", "--1", "1 ", "1,5", "0x10")
  expect read_number(text, 3) is none
}

test "a requirement is never rounded, and stays in its range" {
  expect read_wavelength("632.8") == 632_800
  expect read_wavelength(each("632.8001", "-1")) is none
  expect read_percentage("100") == full_reflection
  expect read_percentage(each("0.5000001", "-0.1", "100.1")) is none
}

test "what's printed reads back the same" (wavelength: Wavelength, reading: Reflectance) {
  expect read_wavelength(nm(wavelength)) == wavelength
  expect read_number(percent(reading), reflectance_places)
    == Number { units: reading, is_rounded: false }
}
