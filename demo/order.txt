# A broadband anti-reflection coating. Wavelengths are in nm, and limits in percent.
max-gap 2

band visible 430 670
  average <= 0.25
  peak <= 0.5
band green 510 570
  ripple <= 0.2
