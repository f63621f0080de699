.          A2 pass  A3 RETEST  .
B1 pass    B2 pass  B3 pass    B4 FAIL
C1 RETEST  C2 pass  C3 pass    C4 FAIL
.          D2 FAIL  D3 pass    .

7 passing, 3 failing, 2 to measure again
A shift of up to 50 nm explains 2 of 3 failures.

A3 RETEST
  band     limit            measured  worst case  verdict  worst reading
  visible  average <= 0.25  -         -           RETEST   0.1893 at 430.07 nm
  visible  peak <= 0.5      0.1893    -           RETEST   0.1893 at 430.07 nm
  green    ripple <= 0.2    0.0491    0.0891      pass     0.0978 at 519.95 nm, 0.0487 at 568.85 nm
  Band visible (430 to 670 nm) wasn't fully measured: the readings stop at 639.91 nm.

B4 FAIL
  band     limit            measured  worst case  verdict  worst reading
  visible  average <= 0.25  0.135134  0.155134    pass     0.7447 at 669.88 nm
  visible  peak <= 0.5      0.7447    0.766595    FAIL     0.7447 at 669.88 nm
  green    ripple <= 0.2    0.0674    0.1074      pass     0.09 at 510.78 nm, 0.0226 at 568.7 nm
  A shift explains it: it would pass if moved 17.3 to 33.1 nm toward longer wavelengths.

C1 RETEST
  band     limit            measured  worst case  verdict  worst reading
  visible  average <= 0.25  0.077793  0.097793    pass     0.4979 at 430.07 nm
  visible  peak <= 0.5      0.4979    0.51965     RETEST   0.4979 at 430.07 nm
  green    ripple <= 0.2    0.0282    0.068614    pass     0.0977 at 537.35 nm, 0.0695 at 569.43 nm

C4 FAIL
  band     limit            measured  worst case  verdict  worst reading
  visible  average <= 0.25  0.157159  0.177159    pass     0.8686 at 669.88 nm
  visible  peak <= 0.5      0.8686    0.894727    FAIL     0.8686 at 669.88 nm
  green    ripple <= 0.2    0.063     0.103       pass     0.0851 at 510.2 nm, 0.0221 at 565.12 nm
  A shift explains it: it would pass if moved 24.3 to 37.4 nm toward longer wavelengths.

D2 FAIL
  band     limit            measured  worst case  verdict  worst reading
  visible  average <= 0.25  0.395642  0.415642    FAIL     0.6433 at 525.66 nm
  visible  peak <= 0.5      0.6433    0.6633      FAIL     0.6433 at 525.66 nm
  green    ripple <= 0.2    0.124     0.164       pass     0.6433 at 525.66 nm, 0.5193 at 569.72 nm
  No shift of up to 50 nm explains it.
