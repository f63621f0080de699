import random
import ./units { max_units }

test summarize {
  [400], [7]                  => Summary { lowest: 7, highest: 7, widest_gap: 0, double_area: 0 }
  [400, 401, 410], [2, 4, -1] => Summary { lowest: -1, highest: 4, widest_gap: 9, double_area: 33 }
}

test "the largest area doesn't wrap" {
  value = Reflectance(each(max_units, -max_units))
  wavelengths = List.filled_by(101, i => Wavelength(i * (max_units / 100)))
  expect summarize(wavelengths, List.filled(101, value)).double_area == 2 * max_units * Int(value)
}

test "an extreme is found in every lane, and in the tail" {
  size = each(1, 8, 33, 64, 101)
  wavelengths = List.filled_by(size, i => Wavelength(i))
  for at in 0..size {
    var values = List.filled(size, Reflectance(0))
    values[at] = 5
    expect summarize(wavelengths, values).highest == 5
    values[at] = -5
    expect summarize(wavelengths, values).lowest == -5
    values[size - 1] = -5  // The first of a tie wins.
    expect find_first(values, -5) == at
    expect find_first(values, 5) is none
  }
}

test "the vector loops agree with the plain ones" (seed: u64, extra: u8, has_ties: Bool) {
  var rng = random.new(seed), wavelengths = List<Wavelength>(), values = List<Reflectance>()
  spread = if has_ties { 3 } else { max_units }
  for _ in 0..=Int(extra) {
    wavelengths.push(Wavelength((wavelengths.last() else 0) + 1 + rng.below(3_000_000)))
    values.push(Reflectance(rng.below(2 * spread + 1) - spread))
  }

  summary = summarize(wavelengths, values)
  expect summary == plain_summarize(wavelengths, values)
  expect find_first(values, summary.highest) == values.find(summary.highest)
  expect find_first(values, summary.lowest) == values.find(summary.lowest)
}
