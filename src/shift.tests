import random
import ./model
import ./reader

// A V-shaped curve from 400 to 600 nm, which rises by 0.1 for each nanometer from its bottom.
fn search_valley(bottom_nm: Int, floor: Int, max_shift: Wavelength) -> Search {
  lines = List.filled_by(
    2001,
    i => "{4000 + i}e-1,{floor * 100 + (4000 + i - bottom_nm * 10).abs()}e-2\n",
  )
  wanted = order.parse("max-gap 1\nband green 495 505\npeak <= 0.72")
  search(reader.parse(lines.join("")), wanted, 20_000, max_shift)
}

test "a curve in the wrong place is moved back" {
  expect steps.nearest(search_valley(508, 0, 20_000).passing) == Range { low: -100, high: -60 }
  expect steps.nearest(search_valley(492, 0, 20_000).passing) == Range { low: 60, high: 100 }
}

test "the search reaches its limit and no further" {
  expect search_valley(508, 0, 6000).passing == ranges_of([-60])
  expect search_valley(492, 0, 6000).passing == ranges_of([60])
  expect search_valley(492, 0, 5999) == Search { passing: [], is_unclear: true }
}

test "a curve that's too high isn't explained" {
  expect search_valley(500, 1, 20_000) == Search { passing: [], is_unclear: false }
}

test "a shift can't explain a failure by moving it where nothing was measured" {
  wanted = order.parse("max-gap 10\nband blue 400 420\npeak <= 1")
  expect search(reader.parse("400,5\n410,0\n420,0\n"), wanted, 0, 20_000)
    == Search { passing: [], is_unclear: true }
}

// The shifts are in steps of 0.1 nm.
fn ranges_of(shifts: [Int]) -> List<Range> {
  firsts = shifts.filter(shift => not shifts.has(shift - 1))
  lasts = shifts.filter(shift => not shifts.has(shift + 1))
  List.filled_by(firsts.size, i => Range { low: firsts[i], high: lasts[i] })
}

fn nearest_of(shifts: [Int]) -> Range? { steps.nearest(ranges_of(shifts)) }

test nearest_of {
  []                   => none
  [-9, -8, 3, 4, 5, 7] => Range { low: 3, high: 5 }
  [-6, -4, -3, 3]      => Range { low: -4, high: -3 }
}

fn search_with(shifts: [Int]) -> Search { Search { passing: ranges_of(shifts), is_unclear: false } }

test "a common shift has to suit every piece" {
  a = search_with([1, 2, 3])
  expect common([a, search_with([2, 3]), search_with([1, 2])]) == ranges_of([2])
  expect common([a, search_with([])]).is_empty()
}

test "the common shifts are those that are in both searches" (a: u16, b: u16) {
  expect common([search_with(shifts_in(a)), search_with(shifts_in(b))])
    == ranges_of(shifts_in(a & b))
}

fn shifts_in(mask: u16) -> List<Int> {
  List.filled_by(16, bit => bit).filter(bit => (mask >> bit) % 2 == 1).map(bit => bit - 8)
}

// The plain version, which asks for the verdict at every step.
fn plain_search(max_shift: Int, verdict_at: fn(Int) -> Verdict) -> Search {
  var passing = List<Int>(), has_undecided = false
  for index in -max_shift / 100..=max_shift / 100 {
    found = verdict_at(index * 100)
    if found is :passing { passing.push(index) }
    if found is :remeasure { has_undecided = true }
  }

  Search { passing: ranges_of(passing), is_unclear: passing.is_empty() and has_undecided }
}

test "the search agrees with moving the readings in the plain model" (seed: u64) {
  var rng = random.new(seed)
  case = model.any_case(edit rng, step_size / 2)
  expect search(case.spectrum, case.order, case.uncertainty, 850) == plain_search(850, shift => {
    model.plain_verdict(model.points_of(case.spectrum, shift), case.order, case.uncertainty)
  })
}

test "the search agrees with judging every step, however far apart the readings are" (seed: u64) {
  var rng = random.new(seed)
  for spacing in [7, 50, 130, 700] {
    case = model.any_case(edit rng, spacing)
    max_shift = Wavelength(rng.below(15_000))
    expect search(case.spectrum, case.order, case.uncertainty, max_shift)
      == plain_search(max_shift, shift => {
        verdict.judge(case.spectrum, case.order, case.uncertainty, shift)
      })
  }
}

test "the longest search is quick" {
  expect search_valley(508, 0, 1_000_000_000).passing == [Range { low: -100, high: -60 }]
}
