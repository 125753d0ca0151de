#!/bin/sh
# Runs the built program on a large survey, and on the extremes of each number.
set -eu

expect_line() {
  tr -s ' ' < out | grep -qxF -- "$1" || { echo "the report has no line '$1'"; exit 1; }
}

# Two lines show a needle that was 10° east and a chain of 66.5. Then one traverse, listed from its
# far end, runs 200,000 chains due east. Beside it are 10,000 small surveys by other crews.
awk 'BEGIN {
  print "crew,date,from,to,bearing,chains,links"
  print "Hale,1887-06-14,A,B,N10W,10,0"
  print "Hale,1887-06-14,B,C,N80E,10,0"
  for (i = 200000; i > 1; i--) print "Hale,1887-06-14,P" (i - 1) ",P" i ",N80E,1,0"
  print "Hale,1887-06-14,A,P1,N80E,1,0"
  for (i = 0; i < 10000; i++) {
    print "Crew " i ",1900-01-01,A,B,N0E,10,0"
    print "Crew " i ",1900-01-01,B,C,N90E,10,0"
  }
}' > lines.csv
printf 'name,northing,easting\nA,0,0\nB,665,0\nC,665,665\n' > monuments.csv
"$PROGRAM" lines.csv monuments.csv > out
expect_line "Declination 10°00.0' E"
expect_line "P200000 0.000 13300000.000 A 20000000"
[ "$(grep -c '^Chain length  66.5000$' out)" = 10001 ]

# Every row of the file is in the report exactly once.
awk '$1 ~ /^[0-9]+$/ { print $1 }' out | sort -n > reported
awk 'NR > 1 { print NR }' lines.csv | cmp - reported

# The shortest lines between the farthest monuments, and then the longest line.
cat > lines.csv <<'END'
crew,date,from,to,bearing,chains,links
Hale,1887-06-14,A,B,N0E,0,1
Hale,1887-06-14,B,C,N90E,0,1
Hale,1887-06-14,C,D,N90E,42949672,95
END
printf 'name,northing,easting\nA,-1e12,-1e12\nB,1e12,-1e12\nC,1e12,1e12\n' > monuments.csv
"$PROGRAM" lines.csv monuments.csv > out
expect_line "Declination 0°00.0'"
if grep -E 'NaN|Infinity' out; then exit 1; fi

# A report that can't be written has its own exit code.
if [ -w /dev/full ]; then
  code=0
  "$PROGRAM" lines.csv monuments.csv > /dev/full 2> err || code=$?
  [ "$code" = 3 ]
fi
