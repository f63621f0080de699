import random
import ./model
import ./reader

// A V-shaped curve from 400 to 600 nm, which rises by 0.1 for each nanometer from its bottom.
fn search_valley(bottom_nm: Int, floor: Int, max_shift: Wavelength) -> Search {
  lines = List.filled_by(
    2001,
    i => "{4000 + i}e-1,{floor * 100 + (4000 + i - bottom_nm * 10).abs()}e-2\n",
  )
  wanted = order.parse("max-gap 1\nband green 495 505\npeak <= 0.72")
  search(reader.parse(lines.join("")), wanted, 20_000, max_shift)
}

test "a curve in the wrong place is moved back" {
  expect nearest_run(search_valley(508, 0, 20_000).passing) == Bounds { low: -10_000, high: -6000 }
  expect nearest_run(search_valley(492, 0, 20_000).passing) == Bounds { low: 6000, high: 10_000 }
}

test "the search reaches its limit and no further" {
  expect search_valley(508, 0, 6000).passing == [-6000]
  expect search_valley(492, 0, 6000).passing == [6000]
  expect search_valley(492, 0, 5999) == Search { passing: [], has_undecided: true }
}

test "a curve that's too high isn't explained" {
  expect search_valley(500, 1, 20_000) == Search { passing: [], has_undecided: false }
}

test "a shift can't explain a failure by moving it where nothing was measured" {
  wanted = order.parse("max-gap 10\nband blue 400 420\npeak <= 1")
  expect search(reader.parse("400,5\n410,0\n420,0\n"), wanted, 0, 20_000)
    == Search { passing: [], has_undecided: true }
}

test nearest_run {
  []                               => none
  [-900, -800, 300, 400, 500, 700] => Bounds { low: 300, high: 500 }
  [-600, -400, -300, 300]          => Bounds { low: -400, high: -300 }
}

test "a common shift has to suit every piece" {
  a = Search { passing: [100, 200, 300], has_undecided: false }
  expect common([a, Search { ..a, passing: [200, 300] }, Search { ..a, passing: [100, 200] }])
    == [200]
  expect common([a, Search { ..a, passing: [] }]).is_empty()
}

test "the search agrees with moving the readings in the plain model" (seed: u64) {
  var rng = random.new(seed)
  case = model.any_case(edit rng, step / 2)
  var passing = List<Int>(), has_undecided = false
  for shift in -800..=800 by 100 {
    found = model.plain_verdict(model.points_of(case.spectrum, shift), case.order, case.uncertainty)
    if found is :passing { passing.push(shift) }
    if found is :remeasure { has_undecided = true }
  }

  expect search(case.spectrum, case.order, case.uncertainty, 850)
    == Search { passing, has_undecided }
}
