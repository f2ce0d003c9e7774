#!/bin/sh
# Runs the built program on a survey the size of a large upazila: 20 km square in cells of 10 m,
# with 4 stretches of river, 400 villages, 4,400 landmarks and 800 km of paths.
set -eu
mkdir survey
cd survey

awk 'BEGIN {
  srand(1)
  print "ncols 2000\nnrows 2000\nxllcorner 0\nyllcorner 0\ncellsize 10"
  for (row = 0; row < 2000; row++) {
    for (column = 0; column < 2000; column++) {
      if (row % 500 > 490 && column % 500 > 490) printf "-9999 "
      else printf "%.2f ", 10 + column / 1000 + sin(row / 37) * cos(column / 53) + rand() / 4
    }
    print ""
  }
}' > ground.asc

awk 'BEGIN {
  print "name,wkt" > "rivers.csv"
  for (i = 0; i < 4; i++) printf "R%d,\"LINESTRING (55 %d, 55 %d)\"\n", i, i * 5000, i * 5000 + 5000 > "rivers.csv"
  print "reading,R0,R1,R2,R3\n8,8,8.2,8.4,8.6\n14,13.4,13.6,13.8,14" > "gauge.csv"
  print "name,crest,wkt\nBund,12,\"LINESTRING (900 -10, 990 20010)\"" > "embankments.csv"

  print "name,x,y" > "villages.csv"
  print "village,name,x,y,height,shelter" > "landmarks.csv"
  print "name,height,wkt" > "paths.csv"
  for (i = 0; i < 20; i++) {
    at = i * 1000 + 505
    printf "East %d,,\"LINESTRING (505 %d, 19505 %d)\"\n", i, at, at > "paths.csv"
    printf "North %d,,\"LINESTRING (%d 505, %d 19505)\"\n", i, at, at > "paths.csv"
    for (j = 0; j < 20; j++) {
      x = j * 1000 + 505
      printf "V%d-%d,%d,%d\n", i, j, x, at > "villages.csv"
      printf "V%d-%d,Shelter,%d,%d,16,yes\n", i, j, int(j / 4) * 4000 + 2505, int(i / 4) * 4000 + 2505 > "landmarks.csv"
      for (k = 0; k < 10; k++) printf "V%d-%d,House %d,%d,%d,,\n", i, j, k, x + k * 30, at + k % 3 * 70 > "landmarks.csv"
    }
  }
}'

cd ..

# Ten days of hourly readings, which rise by 2 cm an hour to 12 m, and then fall.
awk 'BEGIN {
  print "time,reading"
  for (i = 0; i < 240; i++) printf "2027-07-%02d %02d:00,%.2f\n", 1 + i / 24, i % 24, 8 + (i < 200 ? i : 400 - i) / 50
}' > forecast.csv

"$PROGRAM" survey cards --gauge Large --forecast forecast.csv > bulletin.csv
test "$(ls cards | grep -c '^card-')" = 400
test "$(wc -l < cards/thresholds.asc)" -eq 2006

# This shelter's village is behind the embankment, which the highest stretch tops at 11.77 m.
grep -qF "Shelter</td><td class='reading'>11.77 m" cards/card-v10-1.html

# The forecast gets there after 188.5 hours.
grep -q '^V10-1,leave,2027-07-08 20:30,Shelter,' bulletin.csv
test "$(wc -l < bulletin.csv)" -eq 401

# Each village and shelter now moves to the next cell, which has no path, and is joined to one.
mkdir apart
cp survey/* apart
awk -F, -v OFS=, 'NR > 1 { $2 += 5.5; $3 += 5.5 } 1' survey/villages.csv > apart/villages.csv
awk -F, -v OFS=, '$6 == "yes" { $3 += 5.5; $4 += 5.5 } 1' survey/landmarks.csv > apart/landmarks.csv
"$PROGRAM" apart joined --gauge Large --forecast forecast.csv > bulletin.csv 2> warnings
test "$(grep -c 'no path joins' warnings)" = 0
cmp cards/thresholds.asc joined/thresholds.asc
grep -q '^V10-1,leave,2027-07-08 20:30,Shelter,' bulletin.csv
test "$(wc -l < bulletin.csv)" -eq 401
