Crew          Hale
Survey date   1887-06-14
Declination   7°29.2' E
Chain length  66.1336
RMS residual  0.122

Lines in the fit
Row  From   To    Record      Links  Corrected     Length  Resid N  Resid E
  2  Stone  Oak   N 42°15' E   2000  N 49°44' E  1322.672   -0.082    0.040
  3  Oak    Pipe  S 47°45' E   1234  S 40°16' E   816.089    0.064    0.133

Other lines
Row  From  To     Record      Links  Corrected     Length  Result
  4  Pipe  Post   S 42°15' W   2003  S 49°44' W  1324.656  misclosure N 1.300 E 1.342
  5  Post  Stone  N 47°45' W   1234  N 40°16' W   816.089  locates Post

Predicted corners
Corner  Northing   Easting  Run from  Links
Post    4377.256  2527.437  Stone      1234


Crew          Ward
Survey date   1902-09-03
Declination   6°12.3' E
Chain length  65.8984
RMS residual  0.088

Lines in the fit
Row  From  To    Record      Links  Corrected     Length  Resid N  Resid E
  6  Oak   Axle  N 10°30' W   1550  N 4°18' W   1021.425    0.022   -0.105
  7  Axle  Pipe  S 26°25' E   2654  S 20°13' E  1748.944   -0.004   -0.063

Other lines
Row  From  To     Record      Links  Corrected    Length  Result
  8  Axle  Cairn  N 79°30' E    825  N 85°42' E  543.662  locates Cairn

Predicted corners
Corner  Northing   Easting  Run from  Links
Cairn   6914.050  3474.896  Axle        825
