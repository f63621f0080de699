import random

const texts: List<Text> = ["# a note", "peak <= 1", "row A1 . B2  # by the door", " ", "\tdip >= 9"]

test "a sheet has the same lines whichever ending each one has" (seed: u64) {
  var rng = random.new(seed), plain = "", mixed = ""
  for _ in 0..rng.below(12) {
    text = texts[rng.below(texts.size)]
    plain.add("{text}\n")
    mixed.add(
      text + match rng.below(3) {
        0 => "\n"
        1 => "\r\n"
        else => "\r"
      }
    )
  }

  expect lines(mixed) == lines(plain)
}
