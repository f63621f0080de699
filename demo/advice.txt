Next run: make every layer 0.3% thinner.
8 of 12 would pass with -0.5% to -0.2%. That gains 1 and loses 0.
Scans that don't cover the search's 390.909 to 744.445 nm: 1.
  position  now     next    passes with
  A2        pass    pass    -3.4% to +1.8%
  A3        RETEST  unsure  none
  B1        pass    pass    -4.4% to +0.8%
  B2        pass    pass    -3.5% to +1.8%
  B3        pass    pass    -2.4% to +2.9%
  B4        FAIL    FAIL    +2.7% to +8.3%
  C1        RETEST  pass    -5.3% to -0.2%
  C2        pass    pass    -3.5% to +1.8%
  C3        pass    pass    -0.5% to +5%
  C4        FAIL    FAIL    +3.8% to +9.5%
  D2        FAIL    FAIL    none
  D3        pass    pass    -2.5% to +2.9%
