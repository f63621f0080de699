import random

const texts: List<Text> = ["# a note", "peak <= 1", "row A1 . B2  # by the door", " ", "\tdip >= 9"]

fn lines(text: Str) -> List<(Int, Text, Text)> {
  var found = List<(Int, Text, Text)>()
  each_line(text, line => found.push((line.number, line.words.join(" "), copy line.text)))
  found
}

test "a sheet has the same lines whichever ending each one has" (seed: u64) {
  var rng = random.new(seed), plain = "", mixed = ""
  for _ in 0..rng.below(12) {
    text = texts[rng.below(texts.size)]
    plain.add("{text}\n")
    mixed.add(
      text + match rng.below(3) {
        0 => "\n"
        1 => "\r\n"
        else => "\r"
      }
    )
  }

  expect lines(mixed) == lines(plain)
}

test "a comment is refused with any other line break, wherever that is" {
  mark = each("\u{b}", "\u{c}", "\u{85}", "\u{2028}", "\u{2029}")
  line = each("#{mark}", "# a{mark}dip >= 9", "peak <= 1#a #{mark}", "row A1 # a{mark}# b")
  expect lines("# a note\r\r\n{line}\npeak <= 1") fails Mistake { line_number: 3, .. }
  expect lines("band a{mark}b 1 2 # a note").size == 1
}
