#!/bin/sh
# Runs the built program on monuments that have 50,000 names each.
set -eu

# Every line has its own names for its monuments. The needle was 10° east and the chain 66.5.
awk 'BEGIN {
  print "crew,date,from,to,bearing,chains,links"
  print "name,northing,easting" > "monuments.csv"
  for (i = 0; i < 50000; i++) {
    print "A" i ",0,0\nB" i ",665,0\nC" i ",665,0.0\nD" i ",665,665" > "monuments.csv"
    print "Hale,1887-06-14,A" i ",B" i ",N10W,10,0"
    print "Hale,1887-06-14,C" i ",D" i ",N80E,10,0"
  }
  print "Hale,1887-06-14,A49999,Post,N80E,10,0"
}' > lines.csv

# With only the first side of the square, those are all one line.
grep -v ',C[0-9]' lines.csv > one_side.csv

for option in "" --adjust; do
  timeout 30 "$PROGRAM" $option lines.csv monuments.csv > out
  grep -qx "Declination   10°00.0' E" out
  grep -qx "Chain length  66.5000" out
  grep -q "^Post  *0.000  *665.000" out

  # Every row is in the report once, under its own names.
  awk '$1 ~ /^[0-9]+$/ { print $1, $2, $3 }' out > reported
  awk -F, 'NR > 1 { print NR, $3, $4 }' lines.csv | cmp - reported

  code=0
  timeout 30 "$PROGRAM" $option one_side.csv monuments.csv > out 2> err || code=$?
  [ "$code" = 1 ]
  grep -q "^No fit  *fewer than two" out
done
