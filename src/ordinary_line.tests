import random
import ./line_rules { Place }
import ./samples

const at_top = Place { is_first_line: false, is_below_reading: false, footer: none }

test "ordinary lines are read in one pass" {
  line = each(
    "400.5,0.25\n",
    " 400.500 \t 0.2500 \r\n",
    "+4.005E+02;2.5e-1,\r\n",
    "400.50000000000006 , .25\n",
  )
  found = read_first("{line}401,1\n")
  expect found?.record == Record { wavelength: 400_500, value: 250_000, is_rounded: false }
  expect found?.size == line.size
}

test "a line that's read in one pass is read as the rule says" (seed: u64) {
  var rng = random.new(seed)
  for _ in 0..100 {
    style = samples.any_style(edit rng)
    var text = samples.line_in(style, rng.below(1_100_000), samples.any_value(edit rng))
    for _ in 0..rng.below(3) { samples.spoil(edit rng, edit text) }
    line = read_first(text) else continue
    (found, size) = (line.record, line.size)
    expect text.find('\n') == size - 1
    expect line_rules.kind_of(text[..size], at_top) == :reading(found)
  }
}

test "numbers at the limits are read as the rule says, or left to it" {
  number = each(
    "1000",
    "1000.0000004",
    "1000.0000005",
    "-1000",
    "1000000.0004",
    "1000000.0005",
    "-0.0004",
    "-0.0005",
    "0.0000005",
    "0e999",
    "1e-999",
    "1e0003",
    "99999999999999999",
    "999999999999999999",
    "9999999999999999999",
    "0.999999999999999999",
    "0.0000000000000000000000009",
    "9e18",
    "5.",
    ".",
    "1e",
    "+-1",
    "-+1",
  )
  line = each("{number},1", "1,{number}", "{number} {number}")
  if read_first("{line}\n") is some(found) { expect record.read(line) == found.record }
}
