# coatcheck

Checks the spectra from a coating run against a customer's band limits, and maps which positions in the chamber made acceptable lenses. For each failure, it says whether a simple wavelength shift would explain it. It can also say how much thicker or thinner to coat the next run.

    stet build -o tmp/coatcheck
    python3 demo/make_run.py tmp/demo
    tmp/coatcheck demo/order.txt tmp/demo

The report ([in full](demo/report.txt)) has the map, and then the figures for each position that didn't pass:

    .          A2 pass  A3 RETEST  .
    B1 pass    B2 pass  B3 pass    B4 FAIL
    C1 RETEST  C2 pass  C3 pass    C4 FAIL
    .          D2 FAIL  D3 pass    .

    7 passing, 3 failing, 2 to measure again
    A shift of up to 50 nm explains 2 of 3 failures.
    ...
    B4 FAIL
      band     limit            measured  worst case  verdict  worst reading
      visible  average <= 0.25  0.135134  0.155134    pass     0.7447 at 669.88 nm
      visible  peak <= 0.5      0.7447    0.766595    FAIL     0.7447 at 669.88 nm
      green    ripple <= 0.2    0.0674    0.1074      pass     0.09 at 510.78 nm, 0.0226 at 568.7 nm
      A shift explains it: it would pass if moved 17.3 to 33.1 nm toward longer wavelengths.

`--all` adds the figures for the passing positions, `--max-shift NM` sets how far to look for a shift, and `--next-run` adds [advice on the thickness](#the-next-run). The exit code is 0 if every position passes, 1 if any fails, 3 if none fails but some need another measurement, and 2 if the check couldn't be done.

## The files

Wavelengths are in nanometers. Reflectances, limits and the uncertainty are in **percent**, and not fractions of 1. A line that begins with `#` is a comment. In the order and run.txt, so is the rest of any line from a `#` on, except that on a `row` line the `#` has to be a word by itself, as in `row A1 # by the door`. Before that, a word such as `#2` or `A1#2` is a bad name, and stops the check.

**The order** gives the widest gap that it allows between readings, and each band with its limits:

    max-gap 2
    band visible 430 670
      average <= 0.25
      peak <= 0.5

A limit is `average`, `peak` (the highest reading), `dip` (the lowest) or `ripple` (their difference), then `<=` or `>=`, and a number.

**The run** is a folder. Its `run.txt` gives the instrument's uncertainty and draws the chamber, with a dot where there's no piece:

    uncertainty 0.02
    row .  A2 A3 .
    row B1 B2 B3 B4

If the instrument writes decimal commas, as in `400,5;0,25`, add the line `decimal comma` anywhere in run.txt, once. It's never guessed. Each spectrum of that run then reads exactly as it would with a point in place of every comma, so its two numbers are separated by a semicolon or blanks. The order, run.txt and the report keep their points.

If the readings spike where the instrument changes detectors, add a line such as `skip 859 861` anywhere in run.txt. Every reading from the first wavelength to the second, both included, is then left out of every spectrum, and the curve runs straight from the reading before to the reading after. **That gap still counts toward `max-gap`.** The wavelengths are written like a band's edges, and may be equal. They're as measured, so shifts and corrections leave out the same readings. There may be any number of these lines, in any order, and they may overlap. The report has a line for each, directly below the tally:

    12 passing, 0 failing, 0 to measure again
    Readings from 859 to 861 nm were skipped.

A file is read in full before anything is skipped. So damage inside a stretch still makes the piece a RETEST, and a rounded reflectance there still adds to the uncertainty.

**Each spectrum** is in that folder, named for its position, as in `A2.csv`. It has a wavelength and a reflectance on each line, separated by a comma, a semicolon or blanks. Wavelengths may rise or fall, with any spacing, and there may be headings at the top and a footer below the last reading. A footer is any lines that would count as headings, and is left out without remark. But the spectrum is a RETEST if that text has a reading below it, as when a file holds a second scan, or a damaged reading such as `420,NaN`, or a lone CR in the middle of a line. The report then names the first line below the headings that isn't a reading, a comment or blank.

## How a piece is judged

- **pass:** every band was fully measured, and every limit is met with the uncertainty counted against the piece. A ripple takes the uncertainty twice.
- **FAIL:** some limit is missed even with the uncertainty counted in the piece's favor.
- **RETEST:** anything else, including a spectrum that's missing or damaged.

A band includes both its edges. It's fully measured if it has a reading in it, the readings reach both edges, no gap is wider than `max-gap`, and no reading is below 0% or above 100% by more than the uncertainty.

The average is the area under the straight lines that join the readings, divided by the band's width, so crowded readings get no extra weight. Where an edge falls between two readings, the value on that line counts in the worst case too. It can hold back a pass on a peak, a dip or a ripple, but the worst reading is always a real one.

Shifts are tried every 0.1 nm. One explains a failure if the shifted spectrum would pass in full, so measure some way beyond the bands.

## The next run

`--next-run` prints the usual report, a blank line, and advice ([in full](demo/advice.txt)). The exit code stays the same, and `--all` and `--max-shift` don't affect the advice.

    Next run: make every layer 0.3% thinner.
    8 of 12 would pass with -0.5% to -0.2%. That gains 1 and loses 0.
    Scans that don't cover the search's 390.909 to 744.445 nm: 1.
      position  now     next    passes with
      A2        pass    pass    -3.4% to +1.8%
      A3        RETEST  unsure  none
      ...
      B4        FAIL    FAIL    +2.7% to +8.3%
      C1        RETEST  pass    -5.3% to -0.2%

**The advice is an estimate.** It supposes that the chamber repeats itself, that all layers change alike, and that refractive indexes don't vary with wavelength.

Corrections are tried every 0.1%, from -10% to +10%. With `--next-run`, `--max-correction PERCENT` replaces the 10 with a multiple of 0.1 from 0.1 to 50. Thicker layers stretch the curve toward longer wavelengths. So at a correction of c percent, each band's edges are divided by 1 + c/100 and rounded outward to 0.001 nm, and every position is judged against those bands by the rules above. A missing or damaged spectrum is a RETEST at every step.

Of the unbroken ranges of steps at which the most positions would pass, the advice takes the one that holds 0, or else the longest, then the one whose middle is nearest to 0, then the thinner. It advises that range's middle, rounded toward 0, and says so if the range reaches the end of the search. If no position passes at any step, it says that instead, with no table.

Gains and losses count the positions that would start and stop passing. `next` is the verdict at the advised step, with `unsure` for RETEST, and `passes with` has all of a position's ranges. A piece can't pass with a correction that takes a band beyond its scan, so the advice also counts the scans that don't reach the lowest or the highest edge that was tried.

## Limits

- **A last reading with no line ending is left out,** since the file may have been cut off in the middle of its number. If a band needs that reading, the piece is a RETEST, and the report says why.
- **Every value is a reflectance in percent, whatever the heading says.** Fractions of 1 and transmittances aren't recognized, so a bare surface's 0.04, meaning 4%, passes `peak <= 0.5`.
- **Wavelengths are rounded to 0.001 nm and then taken as exact.** A scan from 400.0004 nm counts as reaching 400. The uncertainty is only that of the reflectance, so where a band ends on a steep slope, widen the band by the instrument's wavelength error.
- **`skip` can't tell a spike from a real flaw in the coating,** so keep its stretches narrow.
- **Ripple is the highest reading less the lowest, so a slope counts,** however smooth it is.
- **A shift is the same at every wavelength, and is tried only every 0.1 nm.** An error in thickness really scales wavelengths, so over far-apart bands it may go unexplained. So may a narrow filter that would only pass if moved 0.04 to 0.06 nm.
- **The run's common shift explains the failures alone.** It isn't advice for the next run, since it could fail a piece that passes now. Use `--next-run` for that.

## What's proved, and what's tested

The claims are stated in the terms of two files that are never built. src/curve.stet says what readings show about a band, and src/notation.stet says what a spectrum's text means. Longer lemmas are in src/proofs/. `stet prove --list-claims` prints the claims.

**Verdicts.** For any spectrum and order, it's proved that:
- A piece passes exactly when every band is fully measured, as defined above, and its readings meet every limit with the uncertainty against them.
- It fails exactly when its readings miss a limit even with the uncertainty in their favor. A band that wasn't fully measured can only show that of `peak <=`, `dip >=` or `ripple <=`, and one with an impossible reading in it shows nothing.
- In a piece that passes, no reading, moved by the uncertainty, breaks a `peak <=`, `dip >=` or `ripple <=` limit.
- A fully measured band's average is the area under the lines divided by its width, with the values at its edges and the quotient rounded outward. It lies between the lowest and the highest that the lines get in the band.
- One more reading, on the line between two of a band's readings, leaves its average exactly as it was. This leaves out a line that crosses an edge, where the rounding can differ.
- The SIMD scans, and the blocks that bands share, give the same extremes, area and widest gap as a plain loop.

**Shifts.** It's proved that the search finds exactly those steps up to `--max-shift` with which the piece would pass, that it rules a shift out only if every step would fail, and that it never changes a verdict. A run's common shift is among those of every search that it's given. That the range which is printed is the nearest, that no common shift is overlooked, and that "can't be ruled out" is only said when some step would be a RETEST are only tested.

**The next run.** It's proved that:
- At each step, a spectrum gets the verdict that an order with the divided bands would give it, and at 0% the one that it has now. It never passes on a divided band that wasn't fully measured. One that couldn't be read is a RETEST throughout.
- Given those verdicts, no step that's tried passes more positions than the advised one, every step of its range passes as many, and the advice never loses more positions than it gains. There's no advice exactly when nothing passes at any step.
- A position's ranges hold exactly the steps at which it would pass.

The proofs of the verdicts hold with or without `--next-run`. Which of the best ranges is chosen, that ranges are as long as they can be, that the step is the middle, the gains and the losses themselves, the count of short scans, reading the options and handing the verdicts on to the printed advice are only tested. So is that the report above it and the exit code stay the same. The whole advice is compared with a plain model on random chambers, and test/next_run.py checks a full chamber's ranges against orders with the divided bands.

**Reading a spectrum.** With and without SIMD, and wherever the chunks are cut, it's proved that:
- The spectrum has exactly the readings that its file's ended lines spell, to the nearest 0.001 nm and 0.000001%, in rising order.
- A file that was cut short gives no reading that the whole file lacks.
- Adding a line of footer leaves the spectrum as it was. A reading on an ended line is in the spectrum whatever text is above or below it, unless the file is called damaged.
- A file is called damaged only if it has a bad line or a wavelength out of order. Text between two readings is a bad line, unless it's a comment.
- With `decimal comma`, all this holds of the file with a point in place of every comma. That the whole report is then the same as with points is only tested.

That supposes that the file doesn't change as it's read, and has the size that the system reports. Parsing is proved to end. That the usual kinds of heading and footer are recognized, reading a changed file again, that the loop which fetches chunks ends, and the line number and reason that are given for damage are only tested.

**Skipping.** For any spectrum and stretches, it's proved that:
- What's left is exactly the readings that are outside every stretch, each with its own value. Whether the file had a rounded reflectance or an unended last line is kept. With no stretches, the spectrum is unchanged.
- A position's verdict, figures, shifts and forecast come from just those readings, so a skipped one is never a worst reading. What's said here of verdicts, shifts, the next run and the report is said of those readings.

Reading the `skip` lines and printing them are only tested. Random runs with skips, and a full chamber in test/skip.py, are compared with the same runs with those readings deleted from the files.

**The report.** It's proved that:
- Each position's verdict is the one that the spectrum in its own file calls for, less any skipped readings, or RETEST if none could be read, and its cell of the map has its name and that verdict. The run's verdict is the worst of them.
- Each limit's row has its own band's highest or lowest reading, or both, with the wavelength. Those are real readings, none in the band goes beyond them, and a tie goes to the shortest wavelength.

These two proofs stop at the text of the cells. Lining those up and joining them into the report, writing numbers as decimals, the word for each verdict, the name of a position's file, the "measured" and "worst case" columns, the tally, the sentences and the exit code are only tested. Random chambers are compared with a plain model, printed shifts are tried on that model, and test/large.py checks a full chamber's printed figures in exact arithmetic.

**The order and run.txt.** An order that's accepted is proved to have a band, and each band a limit. That these two files are read as they're written is only tested, on examples, random orders and random rows. So it's only tested that every name before a row's comment is in the chamber, or else the check is refused.

A claim is about the calls that return. Overflow and indexes are checked at run time where they aren't proved, so the program could stop with a panic, but not with a wrapped number. Since a claim can itself be wrong, verdicts, shifts and parsing are also compared with plain versions on random cases.

## Speed

On four cores, 1,600 positions of 20,000 readings each (480 MB, a third of them failing) take about 50 ms and 5 MB, once the system has the files in memory. Half of that time is the system's, handing over the bytes. One failing spectrum of 5 million readings takes about 40 ms and 44 MB. With `--next-run`, the 1,600 positions and their five bands take about 100 ms, or 180 ms with `--max-correction 50`.

    python3 bench/make_load.py tmp/load
    time tmp/coatcheck tmp/load/order.txt tmp/load > tmp/report.txt

- **Reading.** A file is read 32 KB at a time, and SIMD turns 16 lines into numbers at once. That's fastest when the digits are in the same columns line after line. Ragged lines take about twice as long. A line is read without SIMD if it's over 32 bytes, or has a minus, an exponent, a number that needs rounding, or a value from 100% or 100,000 nm up, and a run with only such lines takes about eight times as long.
- **Measuring.** Each block of 256 readings is scanned once, and every band and shift reuses the result. All arithmetic is on whole numbers, so vectors and blocks add up to exactly what a plain loop does.
- **Skipping.** The readings that are left are copied and scanned again. One `skip` line adds about 5 ms to the 1,600 positions, and 1,000 lines add about 35 ms. The spectrum of 5 million readings then takes twice the memory.
- **Shifts.** The search bounds a band's figures over a whole range of shifts, and halves only the ranges that this leaves in doubt. Its answer is that of trying every step.
- **Corrections.** Every step is judged while the spectrum is in memory, from the same blocks, and only its verdict is kept. The time grows with the steps and the bands: 50 bands take about a second, or four with `--max-correction 50`.
