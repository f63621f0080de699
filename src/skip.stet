// Leaves out the readings that run.txt says to skip, such as those at a detector's changeover.
import ./scan
import ./spectrum { Spectrum }
import ./survey { Extremes, Window }
import ./units { Reflectance, Wavelength }

// Wavelengths as measured, including both ends.
pub data Stretch { from: Wavelength, to: Wavelength } where from <= to

spec fn is_in(stretches: [Stretch], wavelength: Int) -> Bool {
  any stretch in stretches { stretch.from <= wavelength <= stretch.to }
}

// A run's stretches, sorted so that one pass over a spectrum will do. They may overlap.
pub type Skips { by_start: List<Stretch> }
  claim every i in 1..@by_start.size { @by_start[i - 1].from <= @by_start[i].from }

pub spec fn Skips.has(self, wavelength: Int) -> Bool { is_in(@by_start, wavelength) }

// It skips the wavelengths in these stretches, and no others.
pub spec fn Skips.is_for(self, stretches: [Stretch]) -> Bool {
  every wavelength: Int { @has(wavelength) == is_in(stretches, wavelength) }
}

pub fn Skips.new(stretches: [Stretch]) -> Skips {
  claim result.is_for(stretches)

  Skips { by_start: stretches.sorted_by(stretch => stretch.from) }
}

// These columns have just the readings before `end` that aren't skipped, each with its own value.
spec fn are_kept(
  wavelengths: [Wavelength],
  values: [Reflectance],
  whole: Spectrum,
  end: Int,
  skips: Skips,
) -> Bool {
  values.size == wavelengths.size
    and end <= whole.values.size
    and (every j, wavelength in wavelengths {
      not skips.has(wavelength) and any i in 0..end {
        whole.wavelengths[i] == wavelength and whole.values[i] == values[j]
      }
    })
    and every i in 0..end {
      skips.has(whole.wavelengths[i]) or wavelengths.has(whole.wavelengths[i])
    }
}

// `kept` is `whole` without the skipped readings.
pub spec fn is_rest_of(kept: Spectrum, whole: Spectrum, skips: Skips) -> Bool {
  are_kept(kept.wavelengths, kept.values, whole, whole.values.size, skips)
    and kept.is_rounded == whole.is_rounded
    and kept.omits_last == whole.omits_last
}

// A spectrum once the skipped readings have been left out.
pub type Trimmed {
  pub readonly kept: Spectrum,  // the readings that are judged
  original: Spectrum?,          // With no stretches that's `kept`, which needn't be copied.
}

// The spectrum with the skipped readings still in.
pub fn Trimmed.whole(self) -> read Spectrum { @original else @kept }

pub fn leave_out(take whole: Spectrum, skips: Skips) -> Trimmed {
  claim is_rest_of(result.kept, old whole, skips) and result.whole() == old whole
  claim if skips.is_for([]) { result.kept == old whole }

  if skips.by_start.is_empty() { return Trimmed { kept: whole, original: none } }
  prove skips.has(skips.by_start[0].from)
  kept = rest_of(whole, skips)
  Trimmed { kept, original: whole }
}

fn rest_of(whole: Spectrum, skips: Skips) -> Spectrum {
  claim is_rest_of(result, whole, skips)

  var wavelengths = List<Wavelength>(), values = List<Reflectance>(), at = 0
  wavelengths.reserve(whole.values.size)
  values.reserve(whole.values.size)
  for done, stretch in skips.by_start {
    invariant 0 <= at and are_kept(wavelengths, values, whole, at, skips)
    invariant scan.is_rising(wavelengths)
    invariant every i in at..whole.values.size {
      every earlier in skips.by_start[..done] { earlier.to < whole.wavelengths[i] }
    }

    first = whole.wavelengths.partition_point(wavelength => wavelength < stretch.from)
    end = whole.wavelengths.partition_point(wavelength => wavelength <= stretch.to)
    if at < first {
      wavelengths.extend(whole.wavelengths[at..first])
      values.extend(whole.values[at..first])
    }

    at = max(at, end)  // An earlier stretch may have gone further.
  }

  wavelengths.extend(whole.wavelengths[at..])
  values.extend(whole.values[at..])
  Spectrum(wavelengths, values, whole.is_rounded, whole.omits_last)
}

// A spike can't be reported as a band's highest or lowest reading.
pub proof fn is_never_worst(
  kept: Spectrum,
  whole: Spectrum,
  skips: Skips,
  window: Window,
  found: Extremes,
) {
  require is_rest_of(kept, whole, skips), survey.matches_scan(found, kept, window)
  claim not skips.has(found.lowest.wavelength) and not skips.has(found.highest.wavelength)
}
