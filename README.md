# coatcheck

coatcheck tells an optical coating shop which lenses from a coating run meet the customer's order. It checks the spectrum that was measured at each position in the chamber, and maps which positions pass, which fail and which need another measurement. For each failure, it says whether a simple wavelength shift would explain it. It can also say how much thicker or thinner to coat the next run.

Before you rely on a pass, read [when a bad piece can pass](#when-a-bad-piece-can-pass).

## Checking a run

You need an order and a folder of measurements. Wavelengths are in nanometers. Reflectances, limits and the uncertainty are in **percent**, and not fractions of 1.

**The order** gives the widest gap that it allows between readings, and each band with its limits. This is demo/order.txt:

    # A broadband anti-reflection coating. Wavelengths are in nm, and limits in percent.
    max-gap 2

    band visible 430 670
      average <= 0.25
      peak <= 0.5
    band green 510 570
      ripple <= 0.2

A limit is `average`, `peak` (the highest reading), `dip` (the lowest) or `ripple` (their difference), then `<=` or `>=`, and a number.

**The run's folder** has a file called run.txt. That gives the instrument's uncertainty and draws the chamber, with a dot where there's no piece:

    uncertainty 0.02
    row .  A2 A3 .
    row B1 B2 B3 B4
    row C1 C2 C3 C4
    row .  D2 D3 .

**Each spectrum** is in that folder too, named for its position, as in A2.csv. Each line has a wavelength and a reflectance, separated by a comma, a semicolon or blanks. The wavelengths may rise or fall, with any spacing, and there may be headings above the readings and a footer below them.

These commands build the program, make up such a run and check it:

    stet build -o tmp/coatcheck
    python3 demo/make_run.py tmp/demo
    tmp/coatcheck demo/order.txt tmp/demo

[The report](demo/report.txt) begins with the map:

    .          A2 pass  A3 RETEST  .
    B1 pass    B2 pass  B3 pass    B4 FAIL
    C1 RETEST  C2 pass  C3 pass    C4 FAIL
    .          D2 FAIL  D3 pass    .

    7 passing, 3 failing, 2 to measure again
    A shift of up to 50 nm explains 2 of 3 failures.

Then it gives the figures for each position that didn't pass, such as this one:

    B4 FAIL
      band     limit            measured  worst case  verdict  worst reading
      visible  average <= 0.25  0.135134  0.155134    pass     0.7447 at 669.88 nm
      visible  peak <= 0.5      0.7447    0.766595    FAIL     0.7447 at 669.88 nm
      green    ripple <= 0.2    0.0674    0.1074      pass     0.09 at 510.78 nm, 0.0226 at 568.7 nm
      A shift explains it: it would pass if moved 17.3 to 33.1 nm toward longer wavelengths.

`--all` adds the figures for the positions that pass, and `--max-shift NM` sets how far to look for a shift. The exit code is 0 if every position passes, 1 if any fails, 3 if none fails but some need another measurement, and 2 if the check couldn't be done.

## How a piece is judged

- It **passes** if every band was fully measured, and every limit is met with the uncertainty counted against the piece. A ripple takes the uncertainty twice.
- It's a **FAIL** if some limit is missed even with the uncertainty counted in the piece's favor.
- Otherwise it's a **RETEST**, as it is if its spectrum is missing or damaged.

A band includes both its edges. It's fully measured if it has a reading in it, the readings reach both edges, no gap is wider than `max-gap`, and no reading is impossible, which means below 0% or above 100% by more than the uncertainty. A band that isn't fully measured can only fail on `peak <=`, `dip >=` or `ripple <=`, and one with an impossible reading in it can't fail.

The average is the area under the straight lines that join the readings, divided by the band's width and rounded against the piece. So crowded readings get no extra weight. A slope counts as ripple, however smooth it is. Where an edge falls between two readings, the value on the line between them counts in the worst case too, but the worst reading is always a real one.

A shift explains a failure if the shifted spectrum would pass in full, so measure some way beyond the bands. A shift is the same at every wavelength, and is tried every 0.1 nm, so it may not explain an error in thickness over far-apart bands, or a very narrow filter's failure. It isn't advice for the next run, since it could fail a piece that passes now.

## When a bad piece can pass

- **Every value is taken for a reflectance in percent, whatever the heading says.** Fractions of 1 and transmittances aren't recognized, so a bare surface's 0.04, meaning 4%, passes `peak <= 0.5`.
- **An order or a run.txt that was cut short is taken as whole,** if what's left makes sense. It may have lost limits or rows, and `average >= 99.5` cut to `average >= 9` passes a 50% piece.
- **A spectrum that's overwritten in place during the check can be judged half old and half new,** and so pass though both scans fail. Let the instrument finish first, or write the file under another name and rename it.
- **Any line of just two numbers is a reading, and nothing else is.** So a heading such as `845 0` can complete a band. A second scan that's written another way, such as `"850","9"`, can be left out as a heading or a footer.
- **Wavelengths are rounded to 0.001 nm and then taken as exact.** The uncertainty is only that of the reflectance, so where a band ends on a steep slope, widen the band by the instrument's wavelength error.
- **[`skip`](#skipping-a-detectors-spike) can't tell a spike from a real flaw in the coating.** Only `max-gap` limits how much of a band it takes, so keep its stretches narrow.

## Advice for the next run

    tmp/coatcheck demo/order.txt tmp/demo --next-run

This prints the same report, and then [advice](demo/advice.txt) that begins like this:

    Next run: make every layer 0.3% thinner.
    8 of 12 would pass with -0.5% to -0.2%. That gains 1 and loses 0.
    Scans that don't cover the search's 390.909 to 744.445 nm: 1.
      position  now     next    passes with
      A2        pass    pass    -3.4% to +1.8%
      A3        RETEST  unsure  none

Gains and losses count the positions that would start and stop passing. `next` is the verdict with the advised correction, with `unsure` for RETEST. A piece can't pass with a correction that takes a band beyond its scan, so the advice also counts the scans that are too short for the whole search.

Corrections are tried every 0.1%, from -10% to +10%. `--max-correction PERCENT` replaces the 10 with a multiple of 0.1 from 0.1 to 50. Thicker layers stretch the curve toward longer wavelengths. So at a correction of c percent, each band's edges are divided by 1 + c/100 and rounded outward to 0.001 nm, and every position is judged against those bands. The advice is the middle of a range in which the most positions pass. But if that range holds the present thickness, and its nearer end is only where the readings give out, the advice says so and keeps the thickness.

**The advice is an estimate.** It supposes that the chamber repeats itself, that all layers change alike, and that refractive indexes don't vary with wavelength.

## Less common needs

### Skipping a detector's spike
If the readings spike where the instrument changes detectors, add a line such as `skip 859 861` to run.txt, once for each stretch. Every reading from the first wavelength to the second, both included, is then left out of every spectrum, and the report lists the stretch. The curve runs straight across it, and **that gap still counts toward `max-gap`.** If a skip is all that left a band short of readings, the band's line ends with `A skip caused that.` Measuring it again the same way won't help.

### Decimal commas
If the instrument writes `400,5;0,25`, add the line `decimal comma` to run.txt. It's never guessed. Each spectrum then reads as it would with a point in place of every comma, so its two numbers have to be separated by a semicolon or blanks. The order, run.txt and the report keep their points.

### Damaged spectra
A spectrum is a RETEST if it has a damaged reading such as `420,NaN`, text other than a comment between two readings, a wavelength out of order, or readings whose lines end with CR alone. The report names the line. A last reading with no line ending is left out, since the file may have been cut off in the middle of its number. If a band needs that reading, the report says why it's missing.

### Comments
A line that begins with `#` is a comment. In the order and run.txt, so is the rest of any line from a `#` on. On a `row` line, that `#` has to be a word by itself, as in `row A1 # by the door`.

[NOTES.md](NOTES.md) has the rules for rarer cases, such as ties, links and unusual line breaks.

## What's proved, and what's only tested

The compiler proves the program's claims for every input, and `stet prove --list-claims` prints them. The proofs start from the order, run.txt and the options as the program understood them. They're about a check that finishes, and about the readings that weren't skipped.

**These things are proved:**
- **Verdicts.** Each position's cell of the map has the verdict that the rules above give the spectrum in its own file, and the run's verdict is the worst of them. In a piece that passes, no reading breaks a `peak <=`, `dip >=` or `ripple <=`, even if it's off by the whole uncertainty. An order that's accepted has a band, and each band has a limit.
- **Figures.** The SIMD scans give the same answers as a plain loop. Each limit's worst reading is its band's real highest or lowest one, and a tie goes to the shortest wavelength. A fully measured band's average lies between the curve's lowest and highest points in it, and another reading on the line between two that are inside the band doesn't change it.
- **Reading a spectrum.** If the file has the size that the system reports and doesn't change as it's read, the spectrum has exactly the readings on the lines that end with LF or CR LF, to the nearest 0.001 nm and 0.000001%. No footer or lone CR hides one without the file being called damaged, and a file that was cut short gives none that the whole file lacks. A file is only called damaged for a bad line or a wavelength out of order. All this holds with `decimal comma` too.
- **Skipping.** Exactly the readings in the stretches are left out, before anything is judged. A skip is found to be the cause exactly when a band's flaw is a lack of readings, and the skipped ones would make up for that.
- **Shifts.** The search finds exactly the steps, within its range, with which the piece would pass. It only rules a shift out if the piece would fail at every step. A shift that's found to suit several failures suits each of them, and no shift changes a verdict.
- **The advice.** At each step, a spectrum gets the verdict that an order with the divided bands would give it, and a position's ranges hold exactly the steps at which it would pass. No step that's tried passes more positions than the advised one, so the advice never loses more than it gains. There's no advice exactly when nothing passes at any step.

**These things are only tested:**
- The order, run.txt and the options are read as they're written, and no comment swallows a limit or a name.
- A position's file is called NAME.csv, a link leads to the right file, and a file that changed is read again. A run that's replaced during the check is never mixed with another.
- The usual kinds of heading and footer are recognized, and damage is reported with the right line and reason.
- The shifts that are printed are the nearest ones, and the sentences about them are the right ones.
- The advice comes from every position's verdicts, chooses the right one of the best ranges and the right step in it, and has the right counts. It leaves the report above it as it was.
- The rest of the report is right, including its numbers, sentences, layout and tally, and so is the exit code. It's the same with `decimal comma` as with points.

Since a claim can itself be wrong, verdicts, shifts, skips, parsing and the advice are also compared with plain models on random cases.

## Working on the program

`stet prove --thorough` and `stet test --thorough --scripts` run all the checks. src/main.stet is the command, and src/positions.stet takes each position from its file to its entry in the report. The claims use the definitions in src/curve.stet and src/notation.stet, and the longer lemmas are in src/proofs/. Each module's tests are beside it, src/scenarios/ tests the whole command by subject, and the scripts in test/ run the built program on full chambers. Never merge a definition or a plain model with the code that it checks.

On four cores, 1,600 positions of 20,000 readings each (480 MB) take about 50 ms, once the system has the files in memory. With `--next-run` they take about 100 ms. Lines that SIMD can't read, such as those with exponents or very long numbers, take about eight times as long. These commands time that load:

    python3 bench/make_load.py tmp/load
    time tmp/coatcheck tmp/load/order.txt tmp/load > tmp/report.txt
