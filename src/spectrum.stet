// One sample piece's readings.
import ./scan { Summary }
import ./units { Reflectance, Wavelength }

// A block's last reading is also the next block's first, so that no gap falls between two blocks.
const gaps_per_block = 256

// The columns are separate lists, so that vectors can be loaded straight from them.
pub type Spectrum {
  pub readonly wavelengths: List<Wavelength>,
  pub readonly values: List<Reflectance>,
  pub readonly is_rounded: Bool,  // whether the file had more digits than a Reflectance keeps
  pub readonly omits_last: Bool,  // whether its last reading was left out, for having no line feed
  blocks: List<Summary>,          // so that bands and shifts needn't scan the same readings again
} where values.size == wavelengths.size
  claim every i in 1..@wavelengths.size { @wavelengths[i - 1] < @wavelengths[i] }
  claim @blocks.size == max(@values.size - 1, 0) / gaps_per_block
  claim every block, summary in @blocks {
    holds(summary, @wavelengths, @values, block * gaps_per_block, (block + 1) * gaps_per_block + 1)
  }

// The summary has the extremes of these readings, their widest gap and the area under them.
spec fn holds(
  summary: Summary,
  wavelengths: [Wavelength],
  values: [Reflectance],
  first: Int,
  end: Int,
) -> Bool {
  0 <= first < end
    and end <= values.size
    and end <= wavelengths.size
    and (any i in first..end { values[i] == summary.lowest })
    and (any i in first..end { values[i] == summary.highest })
    and (every i in first..end { summary.lowest <= values[i] <= summary.highest })
    and (every i in first + 1..end { wavelengths[i] - wavelengths[i - 1] <= summary.widest_gap })
    and summary.widest_gap >= 0
    and (summary.widest_gap == 0
      or any i in first + 1..end { wavelengths[i] - wavelengths[i - 1] == summary.widest_gap })
    and summary.double_area
      == scan.area_to(wavelengths, values, end) - scan.area_to(wavelengths, values, first + 1)
}

fn scan_part(wavelengths: [Wavelength], values: [Reflectance], first: Int, end: Int) -> Summary {
  require 0 <= first < end <= values.size, wavelengths.size == values.size
  proved require scan.is_rising(wavelengths)
  claim holds(result, wavelengths, values, first, end)

  proof scan.area_of_part(wavelengths, values, first, end)
  scan.summarize(wavelengths[first..end], values[first..end])
}

pub fn Spectrum.new(
  take wavelengths: List<Wavelength>,
  take values: List<Reflectance>,
  is_rounded: Bool = false,
  omits_last: Bool = false,
) -> Spectrum {
  proved require every i in 1..wavelengths.size { wavelengths[i - 1] < wavelengths[i] }
  claim result.wavelengths == old wavelengths and result.values == old values
  claim result.is_rounded == is_rounded and result.omits_last == omits_last

  blocks = List.filled_by(max(values.size - 1, 0) / gaps_per_block, block => {
    scan_part(wavelengths, values, block * gaps_per_block, (block + 1) * gaps_per_block + 1)
  })

  Spectrum { wavelengths, values, is_rounded, omits_last, blocks }
}

fn Spectrum.scan_through(self, first: Int, end: Int) -> Summary {
  require 0 <= first < end <= @values.size
  claim holds(result, @wavelengths, @values, first, end)

  scan_part(@wavelengths, @values, first, end)
}

// Scans only the readings that aren't in a whole block.
pub fn Spectrum.summarize(self, first: Int, end: Int) -> Summary {
  require 0 <= first < end <= @values.size
  claim holds(result, @wavelengths, @values, first, end)
  claim if @scan_through(first, end) returns scanned { result == scanned }

  first_block = first.ceil_div(gaps_per_block)
  end_block = (end - 1) / gaps_per_block
  if first_block >= end_block { return @scan_through(first, end) }

  var summary = @scan_through(first, first_block * gaps_per_block + 1)
  for block in first_block..end_block {
    invariant holds(summary, @wavelengths, @values, first, block * gaps_per_block + 1)

    summary = scan.join(summary, @blocks[block])
  }

  scan.join(summary, @scan_through(end_block * gaps_per_block, end))
}
