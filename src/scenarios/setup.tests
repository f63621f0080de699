// The tests in this folder run the real main on a simulated machine, with a file for each subject.
// This one has what they share.
import server/scenarios { CommandResult }
import ../main

pub const order_text = "max-gap 10\nband blue 400 420\naverage <= 0.5\npeak <= 1\n"
pub const tight_order = "max-gap 10\nband blue 400 420\naverage <= 0.3\npeak <= 0.5\n"
pub const peak_order = "max-gap 10\nband b 850 870\npeak <= 0.5\n"
pub const green_order = "max-gap 10\nband green 500 520\npeak <= 0.5\n"

// These are spectra for the blue band, and are named for how they do against `order_text`.
pub const good = "nm,%R\n400,0.2\n410,0.1\n420,0.3\n"
pub const marginal = "nm,%R\n400,0.99\n410,0.1\n420,0.3\n"
pub const bad = "nm,%R\n400,2\n410,2.5\n420,2\n"

// A reflectance that meets `green_order` if it's low, and otherwise fails it.
pub fn level(is_low: Bool) -> Text {
  if is_low { "0.2" } else { "0.7" }
}

// Starts with an order and a run.txt, but no spectra yet.
pub fn with_sheets(wanted: Str, chamber: Str, scene: fn()) {
  files = [("order.txt", wanted.bytes), ("run/run.txt", chamber.bytes)]
  scenarios.run(main.main, autostart: false, files: files, scene)
}

pub fn with_chamber(rows: Str, scene: fn()) {
  with_sheets(order_text, "uncertainty 0.02\n{rows}", scene)
}

pub fn refusal(message: Str) -> CommandResult {
  CommandResult { exit_code: 2, stderr: "coatcheck: {message}\n" }
}
