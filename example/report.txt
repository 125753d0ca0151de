Crew          Hale
Survey date   1887-06-14
Declination   7°29.2' E
Chain length  66.1336
RMS residual  0.122

Lines in the fit
Row  From   To    Record      Links  Corrected     Length  Resid N  Resid E
  2  Stone  Oak   N 42°15' E   2000  N 49°44' E  1322.672   -0.082    0.040
  3  Oak    Pipe  S 47°45' E   1234  S 40°16' E   816.089    0.064    0.133

Other lines
Row  From  To     Record      Links  Corrected     Length  Result
  4  Pipe  Post   S 42°15' W   2003  S 49°44' W  1324.656  misclosure N 1.300 E 1.342
  5  Post  Stone  N 47°45' W   1234  N 40°16' W   816.089  locates Post

Predicted corners
Corner  Northing   Easting  Run from  Links
Post    4377.256  2527.437  Stone      1234
