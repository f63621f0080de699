# Reviews

## 2027-01-07, at 1ad98a7

One bug, which needs an unusual file. None was found in `skip`.

### What was tried
- 10,000 random runs against a separately written model in exact arithmetic, with skips, decimal commas, falling and unended scans, spikes, all eight kinds of limit, shifts and `--next-run`. The map, figures, worst readings, shifts, advice and exit codes all matched. The lines that say why a band wasn't fully measured were only checked by hand.
- About 80 odd inputs: bad `skip` lines, stretches on an edge or over a whole band, byte order marks, UTF-16, quotes, CRs, a scan twice, cut files, links, and the extremes of each number.
- A spectrum that was renamed over, truncated or overwritten during the check, 1,000 times each.
- 480 MB of spectra with 1,000 skips, 400 bands or the widest searches; 90,000 positions; 5 million readings; a line of 100 MB. None took 2 s.

### Bug: a scan with CR line endings is ignored if it's above one with LF, and the piece passes

    mkdir run
    printf 'max-gap 10\nband b 850 870\npeak <= 0.5\n' > order.txt
    printf 'uncertainty 0.02\nrow A1\n' > run/run.txt
    printf 'nm,%%R\r850,9\r860,9\r870,9\r' > run/A1.csv
    printf 'nm,%%R\n850,0.1\n860,0.2\n870,0.1\n' >> run/A1.csv
    tmp/main order.txt run --all

- **Right answer:** `A1 RETEST`, exit code 3. NOTES.md says that a spectrum "that uses CR alone among its readings is a RETEST", and README.md says so of a file that holds a second scan. That's what the program gives if the two scans change places, if both use LF, or if the first has no heading.
- **What it did:** `A1 pass`, exit code 0, with a worst reading of `0.2 at 860 nm`. Nothing mentions the three readings of 9%.
- A comment in place of the heading does the same. One scan with mixed endings, `nm,%R\r830,0.1\r840,0.1\n850,0.1\n860,0.2\n870,0.1\n`, passes too, where it should be a RETEST.

### For the owner to decide
README.md or NOTES.md allows each of these, but each could hurt a user. They use the order and run.txt above, unless they say otherwise.

A piece passes that perhaps shouldn't:
1. **A heading or footer of two numbers is a reading, and can complete a band.** Readings at 855, 860 and 870 nm are a RETEST, but pass under the heading `845 0`. A scan that stops at 865 nm passes above the footer `871 0`.
2. **A second scan in another notation is dropped without remark.** A good scan passes with a 9% scan below it in quotes (`"850","9"`) or in UTF-16. With `decimal comma`, it passes with one written as `850,9.1` above or below it.
3. **Nothing limits how much of a band `skip` takes, but `max-gap`.** With `max-gap 20` and `skip 851 869`, a piece that reads 9% at 19 of the band's 21 readings passes `average <= 0.5`. The report does list the stretch.
4. **A file that's being overwritten in place can be judged half old and half new.** With two failing scans written over each other without pause, 15 of 1,000 checks passed. None passed when the file was truncated first, or replaced by renaming.
5. **Fractions and transmittances count as percent reflected** (a listed limit). Readings of 0.04 pass under the heading `nm,R (fraction)` or `nm,%T`.

A good piece doesn't pass, or a shift is missed:

6. **The gap that `skip` leaves counts toward `max-gap`** (the open question in NOTES.md). With a reading at every nanometer and `max-gap 2`, as in README.md's sample order, `skip 859 861` makes every good piece a RETEST. Measuring again can't help, and the reason, "a gap of 4 nm is wider than the order allows", doesn't name the skip. A band that lies inside a stretch can never pass either.
7. **A spike beyond 1000%, or a repeated wavelength, is damage even inside a stretch,** as the ticket asks. So `855,1001` is a RETEST with `skip 855 855`, as is an instrument that writes that wavelength once for each detector.
8. **Shifts are tried every 0.1 nm** (a listed limit). A narrow filter that would pass if moved 0.04 to 0.06 nm gets "No shift of up to 5 nm explains it."
