import random
import ./model

fn kept_by(ends: [(Wavelength, Wavelength)]) -> List<Wavelength> {
  whole = Spectrum([10, 20, 30, 40, 50], [1, 2, 3, 4, 5])
  leave_out(whole, Skips(ends.map(((from, to)) => Stretch { from, to }))).kept.wavelengths
}

test "a stretch includes both its ends, and nothing beyond them" {
  expect kept_by([(20, 40)]) == [10, 50]
  expect kept_by([(21, 39)]) == [10, 20, 40, 50]
  expect kept_by([(30, 30)]) == [10, 20, 40, 50]
}

test "a stretch may hold no reading, or all of them" {
  expect kept_by([(0, 9), (31, 39), (51, 60)]) == [10, 20, 30, 40, 50]
  expect kept_by([(0, units.max_units)]).is_empty()
}

test "stretches may be in any order, overlap, or be inside one another" {
  expect kept_by([(50, 50), (10, 10)]) == [20, 30, 40]
  expect kept_by([(30, 40), (20, 30), (20, 30)]) == [10, 50]
  expect kept_by([(10, 40), (20, 20)]) == [50]
}

test "what was noticed in reading the file is kept" {
  (is_rounded, omits_last) = (each(false, true), each(false, true))
  whole = Spectrum([10, 20], [1, 2], is_rounded, omits_last)
  expect leave_out(whole, Skips([Stretch { from: 20, to: 30 }])).kept
    == Spectrum([10], [1], is_rounded, omits_last)
}

test "the readings that are left are the plain model's" (seed: u64) {
  var rng = random.new(seed)
  whole = model.any_case(edit rng, 1).spectrum
  stretches = model.any_stretches(edit rng, 1)
  piece = leave_out(whole, Skips(stretches))
  expect model.points_of(piece.kept) == model.unskipped(model.points_of(whole), stretches)
  expect piece.whole() == whole
}
