test "files from different instruments read alike" {
  file = each(
    "400,0.5\n400.5,12\n410,-0.01\n",
    "410,-0.01\n400.5,12\n400,0.5",
    "\u{feff}400;0.5\r\n400.5;12\r\n410;-0.01\r\n",
    "Sample 7\nnm,%R,\n400,0.5,\n400.5,12,\n410,-0.01,\n",
    "  400 \t 5E-1\n\n# lamp change\n400.5 1.2e1\n410 , -.01\n",
  )
  expect parse(file) == Spectrum([400_000, 400_500, 410_000], [500_000, 12_000_000, -10_000])
}

test "a file may have no readings" { expect parse(each("", "nm,%R\n")).values.is_empty() }

test "rounding a reflectance is remembered" {
  expect parse("400,0.5000004\n401,1\n").is_rounded
  expect not parse("400,0.5000000\n401,1\n").is_rounded
}

test "a damaged line is named" {
  (line, fault) = each(
    ("402", Fault.not_two_columns),
    ("402,", Fault.not_two_columns),
    ("402,0,45", Fault.not_two_columns),
    ("402,5;0,45", Fault.not_two_columns),
    ("nm,%R", Fault.bad_wavelength),
    ("-402,1", Fault.bad_wavelength),
    ("402,NaN", Fault.bad_reflectance),
    ("402 1 2", Fault.bad_reflectance),
    ("402,9999", Fault.bad_reflectance),
    ("401,1", Fault.out_of_order),
    ("400.5,1", Fault.out_of_order),
  )
  expect parse("nm,%R\n400,1\n401,1\n{line}\n403,1\n") fails Damage { line_number: 4, fault }
}

test "a falling scan can't turn back, or start with a repeat" {
  expect parse("402,1\n400,1\n401,1\n") fails Damage { line_number: 3, fault: :out_of_order }
  expect parse("402,1\n402,1\n") fails Damage { line_number: 2, fault: :out_of_order }
}

test "readings come back as they were written" (steps: [(u16, Reflectance)], is_falling: Bool) {
  var wavelengths = List<Wavelength>(), lines = List<Text>()
  for (step, value) in steps {
    wavelength = Wavelength((wavelengths.last() else 0) + 1 + i32(step))
    wavelengths.push(wavelength)
    lines.push("{units.nm(wavelength)},{units.percent(value)}\n")
  }

  if is_falling { lines.reverse() }
  expect parse(lines.join("")) == Spectrum(wavelengths, steps.map(step => step.1))
}
