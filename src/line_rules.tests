const first = Place { is_first_line: true, is_below_reading: false, footer: none }
const above = Place { ..first, is_first_line: false }
const below = Place { ..above, is_below_reading: true }
const in_footer = Place { ..below, footer: Fault.not_two_columns }
const reading = Kind.reading(Record { wavelength: 400_000, value: 1_000_000, is_rounded: false })

test kind_of {
  "400,1", below          => reading
  "400,1", in_footer      => :damaged(:not_two_columns)
  "400,NaN", above        => :damaged(:bad_reflectance)
  " # 400,1", in_footer   => :ignored
  "nm,%R", above          => :ignored
  "nm,%R", below          => :footer(:bad_wavelength)

  // A lone CR may be hiding a reading.
  "nm\r%R", above         => :ignored
  "nm\r%R", below         => :damaged(:not_two_columns)
  "#\r400,1", above       => :damaged(:bad_wavelength)

  // Only the file's own byte order mark may come before a reading.
  "\u{feff}400,1", first  => reading
  " \u{feff}400,1", first => :ignored
  "\u{feff}400,1", above  => :ignored
  "\u{feff}400,1", below  => :damaged(:bad_wavelength)
}
