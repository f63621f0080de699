# Reviews

## 2027-01-07, at 1ad98a7

One bug, which needs an unusual file. None was found in `skip`.

### What was tried
- 10,000 random runs against a separately written model in exact arithmetic, with skips, decimal commas, falling and unended scans, spikes, all eight kinds of limit, shifts and `--next-run`. The map, figures, worst readings, shifts, advice and exit codes all matched. The lines that say why a band wasn't fully measured were only checked by hand.
- About 80 odd inputs: bad `skip` lines, stretches on an edge or over a whole band, byte order marks, UTF-16, quotes, CRs, a scan twice, cut files, links, and the extremes of each number.
- A spectrum that was renamed over, truncated or overwritten during the check, 1,000 times each.
- 480 MB of spectra with 1,000 skips, 400 bands or the widest searches; 90,000 positions; 5 million readings; a line of 100 MB. None took 2 s.

### Bug: a scan with CR line endings is ignored if it's above one with LF, and the piece passes

    mkdir run
    printf 'max-gap 10\nband b 850 870\npeak <= 0.5\n' > order.txt
    printf 'uncertainty 0.02\nrow A1\n' > run/run.txt
    printf 'nm,%%R\r850,9\r860,9\r870,9\r' > run/A1.csv
    printf 'nm,%%R\n850,0.1\n860,0.2\n870,0.1\n' >> run/A1.csv
    tmp/main order.txt run --all

- **Right answer:** `A1 RETEST`, exit code 3. NOTES.md says that a spectrum "that uses CR alone among its readings is a RETEST", and README.md says so of a file that holds a second scan. That's what the program gives if the two scans change places, if both use LF, or if the first has no heading.
- **What it did:** `A1 pass`, exit code 0, with a worst reading of `0.2 at 860 nm`. Nothing mentions the three readings of 9%.
- A comment in place of the heading does the same. One scan with mixed endings, `nm,%R\r830,0.1\r840,0.1\n850,0.1\n860,0.2\n870,0.1\n`, passes too, where it should be a RETEST.

### For the owner to decide
README.md or NOTES.md allows each of these, but each could hurt a user. They use the order and run.txt above, unless they say otherwise.

A piece passes that perhaps shouldn't:
1. **A heading or footer of two numbers is a reading, and can complete a band.** Readings at 855, 860 and 870 nm are a RETEST, but pass under the heading `845 0`. A scan that stops at 865 nm passes above the footer `871 0`.
2. **A second scan in another notation is dropped without remark.** A good scan passes with a 9% scan below it in quotes (`"850","9"`) or in UTF-16. With `decimal comma`, it passes with one written as `850,9.1` above or below it.
3. **Nothing limits how much of a band `skip` takes, but `max-gap`.** With `max-gap 20` and `skip 851 869`, a piece that reads 9% at 19 of the band's 21 readings passes `average <= 0.5`. The report does list the stretch.
4. **A file that's being overwritten in place can be judged half old and half new.** With two failing scans written over each other without pause, 15 of 1,000 checks passed. None passed when the file was truncated first, or replaced by renaming.
5. **Fractions and transmittances count as percent reflected** (a listed limit). Readings of 0.04 pass under the heading `nm,R (fraction)` or `nm,%T`.

A good piece doesn't pass, or a shift is missed:

6. **The gap that `skip` leaves counts toward `max-gap`** (the open question in NOTES.md). With a reading at every nanometer and `max-gap 2`, as in README.md's sample order, `skip 859 861` makes every good piece a RETEST. Measuring again can't help, and the reason, "a gap of 4 nm is wider than the order allows", doesn't name the skip. A band that lies inside a stretch can never pass either.
7. **A spike beyond 1000%, or a repeated wavelength, is damage even inside a stretch,** as the ticket asks. So `855,1001` is a RETEST with `skip 855 855`, as is an instrument that writes that wavelength once for each detector.
8. **Shifts are tried every 0.1 nm** (a listed limit). A narrow filter that would pass if moved 0.04 to 0.06 nm gets "No shift of up to 5 nm explains it."

## 2027-01-07, second review, at 8ac1068

One new bug, which needs unlucky timing. The bug with CR line endings, above, is still there.

### What was tried
- 9,600 random files of up to 6,000 readings against a separately written model, with changed bytes, cuts, repeated lines and very long lines, many of them at the 32 KB boundaries. The line and the reason given for damage, the reasons why a band wasn't fully measured, and the worst readings all matched.
- About 30 command lines: options in any order, bad values, an order from a pipe, and paths with links, `..` or bytes that aren't UTF-8. About 55 odd orders, run sheets and folders, including cut sheets, odd line breaks, pipes and links.
- A full disk, a reader that waits a minute, one core, few file descriptors, signals, and one unopenable file among 1,600. Each gave the whole report or ended with no verdict.
- A spectrum that grew during the check, which never passed in 1,000 tries, and a run's folder that was replaced during it.
- Shift searches that are hard to cut short, on 1,600 positions of 20,000 readings whose average only just fails. They took 0.4 s with 6 bands, 2 s with 51 and 14 s with 401.

### Bug: if the run's folder is replaced during the check, two runs are reported as one, and can pass though both fail

    mkdir old new
    printf 'max-gap 10\nband b 850 870\npeak <= 0.5\n' > order.txt
    seq -f '%.1f,0.1' 200 0.1 2200 > good
    seq -f '%.1f,9' 200 0.1 2200 > bad
    for run in old new; do
      echo 'uncertainty 0.02' > $run/run.txt
      for i in $(seq 1600); do echo "row P$i" >> $run/run.txt; ln good $run/P$i.csv; done
    done
    ln -f bad old/P1600.csv
    ln -f bad new/P1.csv
    ln -s old latest
    (sleep 0.015; ln -sfn new latest) & tmp/main order.txt latest

No file changes here, only the link. The sleep has to end partway through the check, which took about 30 ms.

- **Right answer:** one run's report, with `1599 passing, 1 failing` and exit code 1, or else a refusal with exit code 2. Each run has a piece that reads 9%, and rule 7 in NOTES.md gives every position the verdict on its own spectrum.
- **What it did:** `1600 passing, 0 failing, 0 to measure again`, exit code 0 and no warning, in 100 of 100 tries.
- The new run's spectra are also judged with the old run's uncertainty. With `uncertainty 0.45` and only good spectra, `new` alone is 1,600 RETESTs, but the command above passed all 1,600.
- Renaming the folders does the same, with no link. With two failing runs taking turns under one name, 34 of 1,000 checks passed.

### For the owner to decide
These are in addition to the eight above. They use the first review's order and run.txt, unless they say otherwise.

A piece passes that perhaps shouldn't:

9. **An order or a run.txt that was cut short is taken as whole,** though a spectrum's unended last line is distrusted. A piece that reads 50% passes once `average >= 99.5` is cut to `average >= 9`. One that reads 0.49% passes once a last line of `uncertainty 0.02` is cut to `uncertainty 0.`. The report doesn't show the uncertainty, or a passing piece's limits without `--all`.
10. **A comment runs on past a line break that isn't CR or LF,** such as U+2028, U+0085, a vertical tab or a form feed, which pasted text can have. With `average <= 10 # typical`, one of those, and `peak <= 0.5`, the second limit is lost without remark, and a 9% piece passes. A `row` is lost the same way, with only the warning about its files.

The advice misleads:

11. **The gap that `skip` leaves can move the advice, and nothing says so.** Take `max-gap 2`, a band from 870 to 900 nm, and a flat 0.1% at every nanometer from 700 to 1100. The advice is "keep the thickness". With `skip 859 861`, which is outside the band, it's "make every layer 4.5% thinner", and there's no line about scans that don't cover the search. This belongs with the open question in NOTES.md.
12. **Where a scan ends can set the advice, even if every piece passes.** A flat 0.1% from 700 to 870 nm gets "5% thicker", and from 850 to 1000 nm "5% thinner", each of which "gains 0 and loses 0". The report does count the short scan.

A reading is lost:

13. **A first reading behind a byte order mark is dropped as a heading, if any line is above it.** A file of the mark and then `850,9`, `860,0.2` and `870,0.1` is a FAIL. With `# piece A1` joined on above, it's a RETEST because "the readings start at 860 nm", and its worst reading is 0.2.
