# coatcheck

Checks the spectra from a coating run against a customer's band limits, and maps which positions in the chamber made acceptable lenses. For each failure, it says whether a simple wavelength shift would explain it. It can also say how much thicker or thinner to coat the next run.

    stet build -o tmp/coatcheck
    python3 demo/make_run.py tmp/demo
    tmp/coatcheck demo/order.txt tmp/demo

The report ([in full](demo/report.txt)) has the map, and then the figures for each position that didn't pass:

    .          A2 pass  A3 RETEST  .
    B1 pass    B2 pass  B3 pass    B4 FAIL
    C1 RETEST  C2 pass  C3 pass    C4 FAIL
    .          D2 FAIL  D3 pass    .

    7 passing, 3 failing, 2 to measure again
    A shift of up to 50 nm explains 2 of 3 failures.
    ...
    B4 FAIL
      band     limit            measured  worst case  verdict  worst reading
      visible  average <= 0.25  0.135134  0.155134    pass     0.7447 at 669.88 nm
      visible  peak <= 0.5      0.7447    0.766595    FAIL     0.7447 at 669.88 nm
      green    ripple <= 0.2    0.0674    0.1074      pass     0.09 at 510.78 nm, 0.0226 at 568.7 nm
      A shift explains it: it would pass if moved 17.3 to 33.1 nm toward longer wavelengths.

`--all` adds the figures for the passing positions, `--max-shift NM` sets how far to look for a shift, and `--next-run` adds [advice on the thickness](#the-next-run). The exit code is 0 if every position passes, 1 if any fails, 3 if none fails but some need another measurement, and 2 if the check couldn't be done.

## The files

Wavelengths are in nanometers. Reflectances, limits and the uncertainty are in **percent**, and not fractions of 1. A line that begins with `#` is a comment. In the order and run.txt, so is the rest of any line from a `#` on, except that on a `row` line the `#` has to be a word by itself, as in `row A1 # by the door`. Before that, a word such as `#2` or `A1#2` is a bad name, and stops the check. A comment in those two files stops it too if it holds a vertical tab, a form feed, U+0085, U+2028 or U+2029, since only some editors end a line there.

**The order** gives the widest gap that it allows between readings, and each band with its limits:

    max-gap 2
    band visible 430 670
      average <= 0.25
      peak <= 0.5

A limit is `average`, `peak` (the highest reading), `dip` (the lowest) or `ripple` (their difference), then `<=` or `>=`, and a number.

**The run** is a folder. Its `run.txt` gives the instrument's uncertainty and draws the chamber, with a dot where there's no piece:

    uncertainty 0.02
    row .  A2 A3 .
    row B1 B2 B3 B4

The folder is opened once, and run.txt and every spectrum are read from it. If its path leads somewhere else by the time they've been read, because a link was repointed or folders were renamed, the check stops with exit code 2.

If the instrument writes decimal commas, as in `400,5;0,25`, add the line `decimal comma` anywhere in run.txt, once. It's never guessed. Each spectrum of that run then reads exactly as it would with a point in place of every comma, so its two numbers are separated by a semicolon or blanks. The order, run.txt and the report keep their points.

If the readings spike where the instrument changes detectors, add a line such as `skip 859 861` anywhere in run.txt. Every reading from the first wavelength to the second, both included, is then left out of every spectrum, and the curve runs straight from the reading before to the reading after. **That gap still counts toward `max-gap`.** The wavelengths are written like a band's edges, and may be equal. They're as measured, so shifts and corrections leave out the same readings. There may be any number of these lines, in any order, and they may overlap. The report has a line for each, directly below the tally:

    12 passing, 0 failing, 0 to measure again
    Readings from 859 to 861 nm were skipped.

If a band's reason for not being fully measured is a gap, no readings, or where the readings start or stop, and it would have none of those flaws with the skipped readings put back, its line ends with `A skip caused that.` Measuring it again the same way won't help.

A file is read in full before anything is skipped. So damage inside a stretch still makes the piece a RETEST, and a rounded reflectance there still adds to the uncertainty.

**Each spectrum** is in that folder, named for its position, as in `A2.csv`. It has a wavelength and a reflectance on each line, separated by a comma, a semicolon or blanks. Wavelengths may rise or fall, with any spacing, and there may be headings at the top and a footer below the last reading. A footer is any lines that would count as headings, and is left out without remark. But the spectrum is a RETEST if that text has a reading below it, as when a file holds a second scan, or a damaged reading such as `420,NaN`, or a lone CR in the middle of a line. The report then names the first line below the headings that isn't a reading, a comment or blank.

A heading, or a comment above the first reading, is a bad line too if any of its parts, split at lone CRs, begins like a reading. So a scan with CR line endings is a RETEST wherever in the file it is.

## How a piece is judged

- **pass:** every band was fully measured, and every limit is met with the uncertainty counted against the piece. A ripple takes the uncertainty twice.
- **FAIL:** some limit is missed even with the uncertainty counted in the piece's favor.
- **RETEST:** anything else, including a spectrum that's missing or damaged.

A band includes both its edges. It's fully measured if it has a reading in it, the readings reach both edges, no gap is wider than `max-gap`, and no reading is below 0% or above 100% by more than the uncertainty.

The average is the area under the straight lines that join the readings, divided by the band's width, so crowded readings get no extra weight. Where an edge falls between two readings, the value on that line counts in the worst case too. It can hold back a pass on a peak, a dip or a ripple, but the worst reading is always a real one.

Shifts are tried every 0.1 nm. One explains a failure if the shifted spectrum would pass in full, so measure some way beyond the bands.

## The next run

`--next-run` prints the usual report, a blank line, and advice ([in full](demo/advice.txt)). The exit code stays the same, and `--all` and `--max-shift` don't affect the advice.

    Next run: make every layer 0.3% thinner.
    8 of 12 would pass with -0.5% to -0.2%. That gains 1 and loses 0.
    Scans that don't cover the search's 390.909 to 744.445 nm: 1.
      position  now     next    passes with
      A2        pass    pass    -3.4% to +1.8%
      A3        RETEST  unsure  none
      ...
      B4        FAIL    FAIL    +2.7% to +8.3%
      C1        RETEST  pass    -5.3% to -0.2%

**The advice is an estimate.** It supposes that the chamber repeats itself, that all layers change alike, and that refractive indexes don't vary with wavelength.

Corrections are tried every 0.1%, from -10% to +10%. With `--next-run`, `--max-correction PERCENT` replaces the 10 with a multiple of 0.1 from 0.1 to 50. Thicker layers stretch the curve toward longer wavelengths. So at a correction of c percent, each band's edges are divided by 1 + c/100 and rounded outward to 0.001 nm, and every position is judged against those bands by the rules above. A missing or damaged spectrum is a RETEST at every step.

Of the unbroken ranges of steps at which the most positions would pass, the advice takes the one that holds 0, or else the longest, then the one whose middle is nearest to 0, then the thinner. It advises that range's middle, rounded toward 0, and says so if the range reaches the end of the search. If no position passes at any step, it says that instead, with no table.

A range can end just because the readings do. So if it holds 0 and its advised middle isn't 0, the advice looks one step beyond the end that's nearer to 0. If every position that stops passing there is a RETEST with a band that isn't fully measured, it advises keeping the thickness, and adds a line with that end:

    The scans can't show whether that range goes on beyond +0.9%.

Gains and losses count the positions that would start and stop passing. `next` is the verdict at the advised step, with `unsure` for RETEST, and `passes with` has all of a position's ranges. A piece can't pass with a correction that takes a band beyond its scan, so the advice also counts the scans that don't reach the lowest or the highest edge that was tried.

## Limits

- **A last reading with no line ending is left out,** since the file may have been cut off in the middle of its number. If a band needs that reading, the piece is a RETEST, and the report says why.
- **An order or a run.txt that was cut short is taken as whole,** if what's left makes sense. It may have lost limits or rows, and `average >= 99.5` cut to `average >= 9` passes a 50% piece.
- **A spectrum that's overwritten in place during the check can be judged half old and half new,** and so pass though both scans fail. Let the instrument finish first, or write the file under another name and rename it.
- **Every value is a reflectance in percent, whatever the heading says.** Fractions of 1 and transmittances aren't recognized, so a bare surface's 0.04, meaning 4%, passes `peak <= 0.5`.
- **Wavelengths are rounded to 0.001 nm and then taken as exact.** A scan from 400.0004 nm counts as reaching 400. The uncertainty is only that of the reflectance, so where a band ends on a steep slope, widen the band by the instrument's wavelength error.
- **`skip` can't tell a spike from a real flaw in the coating,** so keep its stretches narrow.
- **Ripple is the highest reading less the lowest, so a slope counts,** however smooth it is.
- **A shift is the same at every wavelength, and is tried only every 0.1 nm.** An error in thickness really scales wavelengths, so over far-apart bands it may go unexplained. So may a narrow filter that would only pass if moved 0.04 to 0.06 nm.
- **The run's common shift explains the failures alone.** It isn't advice for the next run, since it could fail a piece that passes now. Use `--next-run` for that.

## What's proved, and what's tested

Three things apply to every proof here:
- **They start from the order, run.txt and the options as the program understood them.** It's only tested that those are read as they're written, including the limits, the uncertainty, the `skip` lines and every name on a row, that no comment swallows any of them, and that the searches are given the `--max-shift` and `--max-correction` that you asked for. An order that's accepted is proved to have a band, and each band a limit.
- **Skipped readings aren't judged.** What's said of verdicts, shifts, the next run and the report is about the readings that are left. A piece that passes may break a limit inside a skipped stretch.
- **They're about a check that finishes.** The program could still stop with a panic, but it can't go on with a number that overflowed.

**Verdicts.** With or without `--next-run`, it's proved that:
- A piece passes exactly when every band is fully measured, as defined above, and its readings meet every limit with the uncertainty against them.
- It fails exactly when its readings miss a limit even with the uncertainty in their favor. A band that wasn't fully measured can only fail on `peak <=`, `dip >=` or `ripple <=`, and one with an impossible reading in it can't fail.
- In a piece that passes, no reading breaks its band's `peak <=`, `dip >=` or `ripple <=`, even if it's off by the whole uncertainty.
- A fully measured band's average is the area under the lines divided by its width, rounded against the piece. It lies between the lowest and the highest points of the curve in that band.
- Adding a reading on the line between two readings inside a band leaves its average exactly as it was.
- The SIMD scans give the same highest and lowest readings, area and widest gap as a plain loop.

**Shifts.** It's proved that:
- The search finds exactly those 0.1 nm steps, within its range, with which the piece would pass. It rules a shift out only if the piece would fail at every step.
- A shift never changes a verdict.
- A shift that's found to suit several failures suits each of them.

It's only tested that the printed range is the nearest, that "one shift explains every failure" is said exactly when one does, and that "can't be ruled out" is only said when some step would be a RETEST.

**The next run.** It's proved that:
- At each step, a spectrum gets the verdict that an order with the divided bands would give it, and at 0% the one that it has now. It never passes on a divided band that wasn't fully measured. A missing or damaged spectrum is a RETEST at every step.
- No step that's tried passes more positions than the advised one, and every step in the advised range passes as many.
- The advice never loses more positions than it gains. There's no advice exactly when nothing passes at any step.
- If the range holds 0, another thickness is only advised when some position stops passing one step beyond the range's end on the opposite side, and there fails or has every band fully measured.
- A position's ranges hold exactly the steps at which it would pass.

These are only tested:
- that the advice is worked out from every position's verdicts, and printed as it was worked out
- which of the best ranges is chosen, that no range is split or cut short, that the advised step is otherwise the middle, and the line on what the scans can't show
- the counts of gains, losses and short scans
- that the report above the advice, and the exit code, stay the same

**Reading a spectrum.** If the file doesn't change as it's read, and has the size that the system reports, it's proved that:
- The spectrum has exactly the readings on the lines that end with LF or CR LF, to the nearest 0.001 nm and 0.000001%, in rising order.
- A file that was cut short gives no reading that the whole file lacks.
- Adding a line of footer leaves the spectrum as it was. No text above or below a reading's line can hide that reading, unless the file is called damaged.
- A line with a reading before or behind a lone CR is never left out. Unless the whole line is one reading, the file is called damaged.
- A file is called damaged only if it has a bad line or a wavelength out of order. Text between two readings is a bad line, unless it's a comment.
- With `decimal comma`, all this holds of the file with a point in place of every comma.

**To these proofs, a reading is any line of just two numbers, and nothing else is.** So a heading or a footer such as `845 0` counts as a reading. And above the first reading or below the last, readings that are written another way, such as `"850","9"`, can be left out without remark.

These are only tested:
- that the usual kinds of heading and footer are recognized
- the line number and the reason that are given for damage
- that `decimal comma` gives the same whole report as points do
- that a file which changed is read again, and that fetching a file comes to an end (parsing it is proved to end)

**Skipping.** It's proved that:
- What's left is exactly the readings that are outside every stretch, each with its own value. With no stretches, the spectrum is unchanged.
- A position's verdict, figures, shifts and verdicts for the next run come from just those readings, so a skipped one is never a worst reading.
- A skip is blamed exactly when the band's reason is a gap, no readings, or where they start or stop, and the readings, with the skipped ones put back, include one in the band and span it with no gap wider than `max-gap`. So it's never blamed if it left out nothing. Adding the sentence to the band's line is only tested.
- Skipping doesn't undo the extra uncertainty for a rounded reflectance, and doesn't forget that an unended last line was left out.

**The report.** It's proved that:
- Each position gets the verdict on the spectrum in its own file, or RETEST if that's missing or damaged. Its cell of the map has its name and that verdict. The run's verdict is the worst of them.
- Each limit's row has its own band's highest or lowest reading, or both, with the wavelength. Those are real readings, none in the band goes beyond them, and a tie goes to the shortest wavelength.

It's only tested that run.txt and the spectra come from one folder when the run is replaced during the check, and that a link leads to the right file. The rest of the report is only tested too: laying out the cells, writing numbers as decimals, the word for each verdict, the "measured" and "worst case" columns, the tally, and the sentences, including those on skips and shifts. So are the name of a position's file and the exit code.

**The tests.** Since a claim can itself be wrong, verdicts, shifts, parsing and the advice are also compared with plain models on random cases. Runs with skips are compared with the same runs with those readings deleted from the files. test/large.py, test/next_run.py and test/skip.py check the figures, the advice and skipping on a full chamber, and test/replace.py swaps two runs while one is checked.

`stet prove --list-claims` prints the claims. They use the definitions in src/curve.stet, of what readings show about a band, and in src/notation.stet, of what a spectrum's text means. Longer lemmas are in src/proofs/.

## Speed

On four cores, 1,600 positions of 20,000 readings each (480 MB, a third of them failing) take about 50 ms and 5 MB, once the system has the files in memory. Half of that time is the system's, handing over the bytes. One failing spectrum of 5 million readings takes about 40 ms and 44 MB. With `--next-run`, the 1,600 positions and their five bands take about 100 ms, or 180 ms with `--max-correction 50`.

    python3 bench/make_load.py tmp/load
    time tmp/coatcheck tmp/load/order.txt tmp/load > tmp/report.txt

- **Reading.** A file is read 32 KB at a time, and SIMD turns 16 lines into numbers at once. That's fastest when the digits are in the same columns line after line. Ragged lines take about twice as long. A line is read without SIMD if it's over 32 bytes, or has a minus, an exponent, a number that needs rounding, or a value from 100% or 100,000 nm up, and a run with only such lines takes about eight times as long.
- **Measuring.** Each block of 256 readings is scanned once, and every band and shift reuses the result. All arithmetic is on whole numbers, so vectors and blocks add up to exactly what a plain loop does.
- **Skipping.** The readings that are left are copied and scanned again. One `skip` line adds about 5 ms to the 1,600 positions, and 1,000 lines add about 35 ms. The spectrum of 5 million readings then takes twice the memory.
- **Shifts.** The search bounds a band's figures over a whole range of shifts, and halves only the ranges that this leaves in doubt. Its answer is that of trying every step.
- **Corrections.** Every step is judged while the spectrum is in memory, from the same blocks, and only its verdict is kept. The time grows with the steps and the bands: 50 bands take about a second, or four with `--max-correction 50`.
