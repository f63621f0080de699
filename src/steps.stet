// Shifts and corrections are both tried in whole steps, on either side of 0.

// Unbroken steps, including both ends.
pub data Range { low: Int, high: Int } where low <= high

pub fn Range.has(self, step: Int) -> Bool { @low <= step <= @high }

pub fn Range.halves(self) -> [Range; 2] {
  proved require @low < @high
  claim result[0].low == @low and result[0].high + 1 == result[1].low and result[1].high == @high

  middle = @low + (@high - @low) / 2
  [Range { low: @low, high: middle }, Range { low: middle + 1, high: @high }]
}

pub spec fn has_step(ranges: [Range], step: Int) -> Bool {
  any range in ranges { range.low <= step <= range.high }
}

pub spec fn stay_within(ranges: [Range], reach: Int) -> Bool {
  every range in ranges { -reach <= range.low and range.high <= reach }
}

// Joins `more` to the last range if it begins right after that. So ranges that are added in rising
// order come out as long as they can be.
pub fn add(edit ranges: List<Range>, more: Range) {
  claim every step: Int {
    has_step(ranges, step) == (has_step(old ranges, step) or more.low <= step <= more.high)
  }

  claim every reach: Int {
    if stay_within(old ranges, reach) and stay_within([more], reach) { stay_within(ranges, reach) }
  }

  if edit ranges.last() is some(last) and last.high + 1 == more.low {
    last.high = more.high
  } else {
    ranges.push(more)
  }
}

// The ranges of the steps from -reach to reach that are wanted, in rising order.
pub inline fn ranges_where(reach: Size, is_wanted: pure fn(Int) -> Bool) -> List<Range> {
  claim stay_within(result, reach)
  claim every step in -reach..reach + 1 { has_step(result, step) == is_wanted(step) }

  var ranges = List<Range>()
  for step in -reach..reach + 1 {
    invariant every other in -reach..reach + 1 {
      has_step(ranges, other) == (other < step and is_wanted(other))
    }

    if is_wanted(step) { add(edit ranges, Range { low: step, high: step }) }
  }

  ranges
}

// The range that comes nearest to 0. In a tie, the earlier one.
pub fn nearest(ranges: [Range]) -> Range? {
  claim if result is some(range) { ranges.has(range) } else { ranges.is_empty() }

  ranges.min_by(range => max(range.low, -range.high))
}

pub spec fn is_within(part: Range, ranges: [Range]) -> Bool {
  any range in ranges { range.low <= part.low and part.high <= range.high }
}

// The steps that are in both lists, which are in rising order.
pub fn overlap(these: [Range], those: [Range]) -> List<Range> {
  claim every range in result { is_within(range, these) and is_within(range, those) }

  var both = List<Range>(), i = 0, j = 0
  while i < these.size and j < those.size {
    (this, that) = (these[i], those[j])
    (low, high) = (max(this.low, that.low), min(this.high, that.high))
    if low <= high { both.push(Range { low, high }) }
    if this.high < that.high { i += 1 } else { j += 1 }
  }

  both
}

// A value for each step from -reach to reach.
pub type ByStep<T> { pub readonly reach: Size, values: List<T> } where values.size == 2 * reach + 1

pub inline fn ByStep.new<T: Plain + Equal>(reach: Size, value_at: pure fn(Int) -> T) -> ByStep<T> {
  claim result.reach == reach
  claim every step in -reach..reach + 1 { result.at(step) == value_at(step) }

  ByStep { reach, values: List.filled_by(2 * reach + 1, place => value_at(place - reach)) }
}

pub fn ByStep.at<T: Plain>(self, step: Int) -> T { @values[@reach + step] }

pub fn ByStep.max<T: Plain + Ordered>(self) -> T {
  claim any step in -@reach..@reach + 1 { @at(step) == result }
  claim every step in -@reach..@reach + 1 { @at(step) <= result }

  @values.max() else panic("step 0 always has a value")
}
