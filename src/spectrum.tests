import random

test "blocks give the same summary as a scan" (seed: u64) {
  var rng = random.new(seed), wavelengths = List<Wavelength>(), values = List<Reflectance>()
  for _ in 0..=rng.below(5) * gaps_per_block + rng.below(3) {
    wavelengths.push(Wavelength((wavelengths.last() else 0) + 1 + rng.below(500_000)))
    values.push(Reflectance(rng.below(2 * units.max_units + 1) - units.max_units))
  }

  piece = Spectrum(wavelengths, values)
  for _ in 0..20 {
    (a, b) = (any_index(edit rng, values.size), any_index(edit rng, values.size))
    (first, end) = (min(a, b), max(a, b) + 1)
    expect piece.summarize(first, end)
      == scan.summarize(wavelengths[first..end], values[first..end])
  }
}

// Half of these are at or beside the edge of a block.
fn any_index(edit rng: random.Rng, size: Size) -> Int {
  at = rng.below(size)
  if rng.below(2) == 0 { return at }
  (at.round_up(gaps_per_block) + rng.below(3) - 1).clamp(0, size - 1)
}
