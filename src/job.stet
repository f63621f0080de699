// What the order, run.txt and the options ask for, which is the same for every position.
import ./correction { Reach }
import ./order { Order }
import ./reader { DecimalMark }
import ./skip { Skips }
import ./units { Percentage, Wavelength }

pub data Job {
  wanted: Order,
  uncertainty: Percentage,
  decimal_mark: DecimalMark,
  skips: Skips,
  max_shift: Wavelength,
  lists_passes: Bool,
  reach: Reach?,  // of the corrections to try, if advice was asked for
}
