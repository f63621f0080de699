// Leaves out the readings that run.txt says to skip, such as those at a detector's changeover.
import ./spectrum { Spectrum }
import ./units { Reflectance, Wavelength }

// Wavelengths as measured, including both ends.
pub data Stretch { from: Wavelength, to: Wavelength } where from <= to

// A run's stretches, sorted so that one pass over a spectrum will do. They may overlap.
pub type Skips { by_start: List<Stretch> }

pub fn Skips.new(stretches: [Stretch]) -> Skips {
  Skips { by_start: stretches.sorted_by(stretch => stretch.from) }
}

pub fn leave_out(take whole: Spectrum, skips: Skips) -> Spectrum {
  if skips.by_start.is_empty() { return whole }

  var wavelengths = List<Wavelength>(), values = List<Reflectance>(), at = 0
  wavelengths.reserve(whole.values.size)
  values.reserve(whole.values.size)
  for stretch in skips.by_start {
    first = whole.wavelengths.partition_point(wavelength => wavelength < stretch.from)
    end = whole.wavelengths.partition_point(wavelength => wavelength <= stretch.to)
    if at < first {
      wavelengths.extend(whole.wavelengths[at..first])
      values.extend(whole.values[at..first])
    }

    at = max(at, end)  // An earlier stretch may have gone further.
  }

  wavelengths.extend(whole.wavelengths[at..])
  values.extend(whole.values[at..])
  Spectrum(wavelengths, values, whole.is_rounded, whole.omits_last)
}
