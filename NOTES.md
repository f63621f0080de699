# Notes

## Rules that must always hold
1. A piece passes only when every limit is met with the uncertainty counted against it, and fails only when it misses one with the uncertainty counted in its favor. Anything in between needs another measurement.
2. A band that wasn't fully measured never passes.
3. The worst reading and its wavelength exactly match a plain scan of the readings that weren't skipped.
4. Taking more readings in one part of a band doesn't give that part more weight in the average.
5. Every position is on the map with the verdict on its own spectrum, and a report's run.txt and spectra all come from one folder.
6. No comment, footer or line break hides a name on a row, a limit or a reading. Each of those counts, or the check is refused, or the spectrum is called damaged.
7. A footer, or a cut that leaves a file short, never gives a reading that wasn't measured.
8. With `decimal comma`, a run gets the same report as that run written with points.
9. `skip` leaves out exactly the readings in its stretches, and those count in no figure.
10. A shift is said to explain a failure only if the shifted spectrum would pass. A position is said to pass with a correction exactly when it would pass an order with those divided bands.
11. No correction that's tried passes more positions than the advised one.
12. Neither a shift nor the advice changes a verdict or the exit code, and the advice leaves the report above it as it is.

## Other rules

### The order and run.txt
- Their numbers are never rounded. One that's finer than 0.001 nm or 0.000001% is refused.
- A band has to have some width. For a laser line, give a narrow band that holds at least one reading.
- A position's name has letters, digits, `-` and `_`, and can't differ from another only in case. On a `row` line, a word such as `#2`, `A1#2` or `row#` is a bad name and not a comment, and stops the check.
- `decimal comma` may be on any line of run.txt, but only once.
- A comment stops the check if it holds a vertical tab, a form feed, U+0085, U+2028 or U+2029, since only some editors end a line there.
- A lone CR ends a line. Outside a comment a form feed is a blank, so the words after one on a `row` line are more positions, even `row` or `skip`.

### The run's folder
- If the folder's path leads somewhere else by the time the spectra have been read, the check stops with exit code 2.
- A .csv file that belongs to no position gets a warning, and doesn't change the exit code.
- A spectrum that exists but can't be opened, including a link that leaves the folder, stops the check with exit code 2.
- A link may be absolute, if it begins with the folder's real path or with the one that was given. One that goes by a given relative path stops the check if it holds that path twice, as `/data/latest/latest/A1.csv` does `latest`.

### A spectrum's lines
- If any reflectance had to be rounded to 0.000001%, that piece's uncertainty grows by that much.
- A line that can't be read is a heading above the first reading, and a footer below the last, unless it begins like a reading: with a wavelength and then a comma, a semicolon or another number. So a garbled last line, such as `420 NaN`, `42`, `2000000,1` or zero bytes, is a footer, and the readings stop above it.
- A footer is left out without remark. But if a reading or a bad line comes below it, its first line is named as the damage.
- A wavelength above 1,000,000 nm or a reflectance beyond ±1000% makes a bad line, and a repeated wavelength is out of order.
- A byte order mark is ignored at the start of the file. A reading behind a later one, as when two files were joined, is left out as a heading if no reading is above it and its line has no lone CR. Otherwise it's a bad line.
- A lone CR doesn't end a line. A heading, or a comment above the first reading, is a bad line if any of its parts between lone CRs begins like a reading. Below a reading, any text with one in the middle is a bad line. Beside a reading's separator it's a blank, so `410,`, a CR and then `0.1` is one reading.
- With `decimal comma`, even a comma that was meant to separate cells is a point. So `400,0.2` is a heading or a footer there, and `400;0,2,` is a damaged reading.

### Judging
- A figure that lands exactly on its limit, with the uncertainty counted, meets it.
- When an edge falls between readings, the whole gap across it counts toward `max-gap`, and the reading just outside has to be possible too.
- For a limit on the average, the worst reading is the highest under `<=` and the lowest under `>=`.

### Skips
- The `skip` lines may be anywhere in run.txt, and are printed as they're given, even if they repeat, overlap or hold no reading. A stretch's two ends may be equal.
- A file is read in full before anything is skipped. So damage inside a stretch still makes a RETEST, and a rounded reflectance there still adds to the uncertainty.
- Shifts and corrections don't move a stretch. `skip` goes by a reading's wavelength once that's rounded, so `skip 859 861` leaves out one that's written as 858.9996.
- A skip isn't blamed for a band that also needs a last reading which was left out for having no line ending.

### Shifts and corrections
- The shifts that are printed are the unbroken range nearest to zero, cut off at `--max-shift`. A tie goes to shorter wavelengths.
- A shift "can't be ruled out" if none passes but one would be a RETEST.
- Of the unbroken ranges with the most passes, the advice takes the one that holds 0, or else the longest, then the one whose middle is nearest to 0, then the thinner. It rounds that range's middle toward 0, and says so if the range reaches the end of the search.
- If that range holds 0 and its middle isn't 0, the advice looks one step beyond the end that's nearer to 0. It keeps the thickness if every position that stops passing there is a RETEST with a band that isn't fully measured.
- If no position passes at any step, the advice says that, and has no table. A missing or damaged spectrum is a RETEST at every step.
- `--all` and `--max-shift` don't affect the advice, and `--max-correction` is refused without `--next-run`.
- A band that a correction takes beyond 1,000,000 nm isn't fully measured at that step, since no reading can be there.
- A spectrum with no readings counts among the scans that don't cover the search. A skipped reading covers nothing, and nor does a last reading that was left out.
