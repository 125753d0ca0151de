name,northing,easting
Stone,5000.00,2000.00
Oak,5854.76,3009.35
Pipe,5232.08,3536.92
