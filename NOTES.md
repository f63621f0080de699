# Notes

## Open questions
None.

## Rules that must always hold
1. A piece passes only when every limit is met with the uncertainty counted against it.
2. A band that wasn't fully measured never passes.
3. The worst reading and its wavelength exactly match a plain scan of the readings that weren't skipped.
4. A piece is failed only when it misses a limit even with the uncertainty counted in its favor. Anything in between needs another measurement.
5. Taking more readings in one part of a band doesn't give that part more weight in the average.
6. A shift is said to explain a failure only if the shifted spectrum would pass, and it never changes a verdict.
7. Every position in the chamber is on the map, with the verdict on its own spectrum.
8. A file that was cut short never gives a reading that wasn't measured.
9. Every name on a row, before its comment, is on the map, or the check is refused.
10. A footer never changes a spectrum's readings, and never hides one.
11. With `decimal comma`, a run gets the same report as that run written with points.
12. No correction that's tried passes more positions than the advised one.
13. A position is said to pass with a correction exactly when it would pass an order with those divided bands.
14. The advice never changes a verdict, the report above it or the exit code.
15. A skipped reading never counts in an average, a peak, a dip or a ripple, and is never a worst reading.
16. `skip` never leaves out a reading that's outside all its stretches.
17. No reading behind a lone CR, and no limit or row behind a line break, is left out without remark.
18. A report's run.txt and spectra all come from one folder.

## Other rules
- A spectrum is read to the nearest 0.001 nm and 0.000001%. If any reflectance had to be rounded, that piece's uncertainty grows by 0.000001.
- Numbers in an order or in run.txt are never rounded: one with more decimals than that is refused.
- A figure that lands exactly on its limit, with the uncertainty counted, meets it. An average is rounded against the piece.
- A band has to have some width. For a laser line, give a narrow band that holds at least one reading.
- Above the first reading, a line that can't be read is a heading, unless it or a part of it between lone CRs begins like a reading, with a wavelength and then a comma, a semicolon or another number. A heading of just two numbers is taken for a reading.
- Between the headings and the footer, one bad line, repeated wavelength or change of direction makes the whole spectrum a RETEST. So does a wavelength above 1,000,000 nm, or a reflectance beyond ±1000%.
- A last line that's too garbled to begin like a reading, such as `420 NaN`, `42`, `2000000,1` or zero bytes, is a footer, as it would be a heading. The readings stop above it, so a band that needed it isn't fully measured.
- A reading behind a byte order mark, as when two files were joined, is never a footer, and never part of a heading that has a lone CR.
- With `decimal comma`, every comma is a point, even one that was meant to separate cells. So `400,0.2` is a heading or a footer there, and `400;0,2,` is a damaged reading.
- A spectrum's lines end with LF or CR LF, and one that uses CR alone among its readings is a RETEST. In an order or run.txt, CR alone ends a line too.
- Outside a comment, a form feed in an order or run.txt is a blank. So the words after one on a `row` line are more positions, even `row` or `skip`.
- A lone CR beside a reading's separator is a blank, so `410,`, a CR and then `0.1` is one reading.
- A band that wasn't fully measured can still fail on the peak, dip or ripple of the readings that it has, unless one of them is impossible. It never fails on its average.
- When an edge falls between readings, the whole gap across it counts toward `max-gap`, and the reading just outside has to be possible too.
- `skip` goes by a reading's wavelength once that's rounded, so `skip 859 861` leaves out one that's written as 858.9996.
- A skipped reading measures nothing. A band isn't fully measured if skipping leaves it a gap wider than `max-gap`, no reading, or none at or beyond an edge.
- A skip isn't blamed for a band that also needs a last reading which was left out for having no line ending.
- The `skip` lines are printed as they're given, even if they repeat, overlap or hold no reading.
- For a limit on the average, the worst reading is the highest under `<=` and the lowest under `>=`.
- The shifts that are printed are the unbroken range nearest to zero, cut off at `--max-shift`. A tie goes to shorter wavelengths.
- A shift "can't be ruled out" if none passes but one would be a RETEST.
- A correction divides only the bands' edges. `max-gap`, the limits and the uncertainty stay as they are.
- A band that a correction takes beyond 1,000,000 nm isn't fully measured at that step, since no reading can be there.
- A spectrum with no readings counts among the scans that don't cover the search. A skipped reading covers nothing, and nor does a last reading that was left out.
- A position's name has letters, digits, `-` and `_`, and can't differ from another only in case. A line that begins with `row#` is refused like a bad name.
- A .csv file that belongs to no position gets a warning, and doesn't change the exit code.
- A spectrum that exists but can't be opened, including a link that leaves the run's folder, stops the check with exit code 2.
- A link in the run's folder may be absolute, if it begins with the folder's real path or with the one that was given. One that goes by a given relative path stops the check if it holds that path twice, as `/data/latest/latest/A1.csv` does `latest`.
