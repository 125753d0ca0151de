#!/bin/sh
# Runs the built program with --adjust, on surveys of 20,000 lines and on extreme numbers.
set -eu

# Reads "FROM TO DIRECTION" for each line of one chain, as run by a crew whose needle was 10° east
# and whose chain was 66.5. A corner is named NORTH_EAST, for how many chains it is from the origin.
# Those that match the pattern are monuments, and every other has to be found in its true place.
expect_recovered() {
  awk -v found="$1" '
    BEGIN {
      print "crew,date,from,to,bearing,chains,links"
      print "name,northing,easting" > "monuments.csv"
    }
    {
      print "Hale,1887-06-14," $1 "," $2 "," ($3 == "north" ? "N10W" : "N80E") ",1,0"
      for (end = 1; end <= 2; end++) {
        if (seen[$end]++) continue
        split($end, at, "_")
        place = sprintf("%.3f,%.3f", 5000000 + at[1] * 66.5, 700000 + at[2] * 66.5)
        print $end "," place > ($end ~ found ? "monuments.csv" : "lost")
      }
    }' > lines.csv

  timeout 10 "$PROGRAM" --adjust lines.csv monuments.csv > out
  grep -qx "Declination   10°00.0' E" out
  grep -qx "Chain length  66.5000" out
  grep -qx "RMS residual  0.000" out
  sed '1,/^Corner /d' out | tr -s ' ' , | cmp - lost

  # Every row of the file is in the report exactly once.
  awk '$1 ~ /^[0-9]+$/ { print $1 }' out | sort -n > reported
  awk 'NR > 1 { print NR }' lines.csv | cmp - reported
}

grid() {
  awk -v rows="$1" -v columns="$2" 'BEGIN {
    for (n = 0; n < rows; n++) for (e = 0; e < columns; e++) {
      if (n + 1 < rows) print n "_" e, (n + 1) "_" e, "north"
      if (e + 1 < columns) print n "_" e, n "_" (e + 1), "east"
    }
  }'
}

grid 101 101 | expect_recovered '^(0_0|100_7|50_100)$'
grid 101 101 | expect_recovered '3_.*[147]$'
grid 2 6668 | expect_recovered '^(0_0|1_3000|0_6667)$'
grid 1 20001 | expect_recovered '^0_(0|9000|20000)$'

# The shortest lines between the farthest monuments, and then the longest lines.
cat > lines.csv <<'END'
crew,date,from,to,bearing,chains,links
Hale,1887-06-14,A,P,N0E,0,1
Hale,1887-06-14,P,B,N0E,0,1
Hale,1887-06-14,B,Q,N90E,0,1
Hale,1887-06-14,Q,C,N90E,0,1
Hale,1887-06-14,Q,R,N90E,42949672,95
Hale,1887-06-14,Q,R,N90W,42949672,95
Hale,1887-06-14,R,S,N90E,42949672,95
END
printf 'name,northing,easting\nA,-1e12,-1e12\nB,1e12,-1e12\nC,1e12,1e12\n' > monuments.csv

# The two lines from Q to R run opposite ways, so both residuals are too large.
code=0
"$PROGRAM" --adjust lines.csv monuments.csv > out 2> err || code=$?
[ "$code" = 1 ]
[ "$(cat err)" = "compass: a survey has a large misclosure" ]
[ "$(grep -c ', too large$' out)" = 2 ]
grep -qx "Declination   0°00.0'" out
if grep -E 'NaN|Infinity' out; then exit 1; fi
