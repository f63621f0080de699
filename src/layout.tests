import random
import ./row { Row }
import ./samples

// The rows that vectors read from `text`, once they've been shown `model`.
fn rows_like(model: [u8], text: [u8]) -> List<Row> {
  known = of_line(model) else return []
  var wavelengths = List<Wavelength>(), values = List<Reflectance>()
  count = known.read_batches(concat([text, "#".repeat(max_width)]), edit wavelengths, edit values)
  List.filled_by(count, i => Row {
    wavelength: wavelengths[i],
    value: values[i],
    is_rounded: false,
  })
}

test "ordinary lines are read with vectors" {
  line = each(
    "532.104,0.1873\n",
    "532.104,0.1873\r\n",
    "532.104,0.187300\n",
    "532.1040;+.18730000,\n",
    "       532.104\t       0.187300\r\n",
  )
  expected = Row { wavelength: 532_104, value: 187_300, is_rounded: false }
  expect rows_like(line, line.repeat(2 * batch_size)) == List.filled(2 * batch_size, expected)
}

test "every digit counts for its own place" {
  expect rows_like("00000.000,00.000000\n", "12345.678,98.765432\n".repeat(batch_size))[0]
    == Row { wavelength: 12_345_678, value: 98_765_432, is_rounded: false }
}

test "a line that vectors can't read has no layout" {
  line = each("400,-1", "4e2,1", "400,100", "100000,1", "400.0001,1", "400,0.1234567")
  expect of_line("{line}\n") is none
  expect of_line("400{" ".repeat(28)}1\n") is none
}

test "a stray byte anywhere in a batch stops it" {
  line = each("532.104,0.1873\n", "532.1040, 0.1873000\r\n")
  for at in 0..batch_size * line.size {
    var text = copy line.repeat(2 * batch_size).bytes
    text[batch_size * line.size + at] = ':'
    expect rows_like(line, text).size == batch_size
  }
}

test "lines that vectors read are read as the rule says" (seed: u64) {
  var rng = random.new(seed)
  style = samples.any_style(edit rng)
  (wavelength, level) = (10.pow(3 + rng.below(6)), 10.0.powi(rng.below(4) - 1))
  lines = List.filled_by(2 * batch_size + 1, _ => {
    samples.line_in(
      style,
      wavelength + rng.below(8 * wavelength),
      level * (1.0 + 8.0 * rng.float()),
    )
  })

  var text = lines[1..].flatten()
  for _ in 0..rng.below(3) { samples.spoil(edit rng, edit text) }
  plain_lines = text.split('\n').list()
  for i, found in rows_like(lines[0], text) {
    expect plain_lines[i].size + 1 == lines[0].size
    expect row.read(plain_lines[i].trim()) == found
  }
}
