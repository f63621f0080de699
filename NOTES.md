# Notes

## Open questions
- **Does the instrument's uncertainty include its wavelength scale?** Here it's one figure, in percentage points of reflectance, and wavelengths are taken as exact. Where a band ends on a steep slope, widen the band by the instrument's wavelength error.
- **Is ripple measured around a trend?** Here it's the highest reading in the band less the lowest, so a smooth slope counts as ripple.
- **Is a "simple shift" an offset or a scale?** Here it's the same number of nanometers at every wavelength. An error in thickness really scales wavelengths, so over far-apart bands it may go unexplained.

## Rules that must always hold
1. A piece passes only when every limit is met with the uncertainty counted against it.
2. A band that wasn't fully measured never passes.
3. The worst reading and its wavelength match a plain scan exactly.
4. A piece is failed only when it misses a limit even with the uncertainty counted in its favor. Anything in between needs another measurement.
5. Taking more readings in one part of a band doesn't give that part more weight in the average.
6. A shift is said to explain a failure only if the shifted spectrum would pass, and it never changes a verdict.
7. Every position in the chamber is on the map, with the verdict on its own spectrum.
