import random
import ./ordinary_line
import ./record { Record }
import ./samples

fn layout_of(line: [u8]) -> Layout? {
  found = ordinary_line.read_first(line) else return none
  of_line(line, found.shape)
}

// The records that vectors read from `text`, once they've been shown `model`.
fn records_like(model: [u8], text: [u8]) -> List<Record> {
  known = layout_of(model) else return []
  var wavelengths = List<Wavelength>(), values = List<Reflectance>()
  count = known.read_batches(concat([text, "#".repeat(max_width)]), edit wavelengths, edit values)
  List.filled_by(count, i => Record {
    wavelength: wavelengths[i],
    value: values[i],
    is_rounded: false,
  })
}

test "ordinary lines are read with vectors" {
  line = each(
    "532.104,0.1873\n",
    "532.104,0.1873\r\n",
    "532.104,0.187300\n",
    "532.1040;+.18730000,\n",
    "       532.104\t       0.187300\r\n",
  )
  expected = Record { wavelength: 532_104, value: 187_300, is_rounded: false }
  expect records_like(line, line.repeat(2 * batch.size)) == List.filled(2 * batch.size, expected)
}

test "every digit counts for its own place" {
  expect records_like("00000.000,00.000000\n", "12345.678,98.765432\n".repeat(batch.size))[0]
    == Record { wavelength: 12_345_678, value: 98_765_432, is_rounded: false }
}

test "a line that vectors can't read has no layout" {
  line = each("400,-1", "4e2,1", "400,100", "100000,1", "400.0001,1", "400,0.1234567")
  expect ordinary_line.read_first("{line}\n") is not none
  expect layout_of("{line}\n") is none
  expect layout_of("400{" ".repeat(28)}1\n") is none
}

test "a stray byte anywhere in a batch stops it" {
  line = each("532.104,0.1873\n", "532.1040, 0.1873000\r\n")
  for at in 0..batch.size * line.size {
    var text = copy line.repeat(2 * batch.size).bytes
    text[batch.size * line.size + at] = ':'
    expect records_like(line, text).size == batch.size
  }
}

test "lines that vectors read are read as the rule says" (seed: u64) {
  var rng = random.new(seed)
  style = samples.any_style(edit rng)
  (wavelength, level) = (10.pow(3 + rng.below(6)), 10.0.powi(rng.below(4) - 1))
  lines = List.filled_by(2 * batch.size + 1, _ => {
    samples.line_in(
      style,
      wavelength + rng.below(8 * wavelength),
      level * (1.0 + 8.0 * rng.float()),
    )
  })

  var text = lines[1..].flatten()
  for _ in 0..rng.below(3) { samples.spoil(edit rng, edit text) }
  plain_lines = text.split('\n').list()
  for i, found in records_like(lines[0], text) {
    expect plain_lines[i].size + 1 == lines[0].size
    expect record.read(plain_lines[i].trim()) == found
  }
}

// The records that vectors read from `text`, once they've been shown each of `models`.
fn ragged_records(models: [List<u8>], text: [u8]) -> List<Record> {
  var known = Layouts(), wavelengths = List<Wavelength>(), values = List<Reflectance>()
  for model in models {
    if ordinary_line.read_first(model) is some(line) { known.learn(model, line.shape) }
  }

  done = known.read(concat([text, "#".repeat(max_width)]), edit wavelengths, edit values)
  expect values.size == done.lines and text[..done.bytes].count(c => c == '\n') == done.lines
  expect done.bytes == 0 or text[done.bytes - 1] == '\n'
  List.filled_by(done.lines, i => Record {
    wavelength: wavelengths[i],
    value: values[i],
    is_rounded: false,
  })
}

test "lines whose last zeros are left off are read with vectors" {
  forms = ["532.104,0.1873\n", "532.11,0.1873\n", "532.104,0.187\n", "532.104,10.187301\n"]
  lines = List.filled_by(each(1, 15, 16, 17, 300), i => copy forms[i % 7 % 4].bytes)
  expect ragged_records(lines, lines.flatten()) == lines.map(line => record.read(line.trim()))
}

test "ragged lines that vectors read are read as the rule says" (seed: u64) {
  var rng = random.new(seed)
  styles = List.filled_by(1 + rng.below(3), _ => samples.any_style(edit rng))
  lines = List.filled_by(rng.below(60), _ => {
    samples.line_in(styles[rng.below(styles.size)], rng.below(900_000), 11.0 * rng.float())
  })

  var text = lines.flatten()
  for _ in 0..rng.below(3) { samples.spoil(edit rng, edit text) }
  plain_lines = text.split('\n').list()
  for i, found in ragged_records(lines, text) { expect record.read(plain_lines[i].trim()) == found }
}
