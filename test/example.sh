#!/bin/sh
# Runs the built program on the example in README.md. It starts in an empty folder.
set -eu
example=$(dirname "$0")/../example

expect_text() {
  grep -qF -- "$2" "$1" || { echo "expected '$2' in $1"; exit 1; }
}

"$PROGRAM" "$example" cards --gauge Bahadurabad 2> warnings
expect_text warnings 'Uttar Gram: the height of "Clinic" is unknown'
test "$(wc -l < warnings)" -eq 1
expect_text "$example/../README.md" "    $(cat warnings)"
expect_text cards/index.html 'card-uttar-gram.html'

# The seed beds are low, but stay dry until the upper reach tops the sluice, whose crest is 20.10 m.
# That's at 20 + (20.10 - 19.84) / (20.78 - 19.84) = 20.2766 m on the gauge.
expect_text cards/card-uttar-gram.html "Seed beds</td><td class='reading'>20.27 m"
expect_text cards/card-uttar-gram.html "Clinic</td><td class='reading'>Height unknown"

# The high school is cut off with the Upazila road, at 21 + (21.10 - 20.78) / (21.70 - 20.78).
expect_text cards/card-uttar-gram.html "High school</td><td class='reading'>21.34 m"

# Each row of the card that README.md shows is on it.
sed 's/<td[^>]*>/| /g; s/<\/td>/ /g; s/<[^>]*>//g; s/$/|/; s/  */ /g' cards/card-uttar-gram.html > rows
grep '^| [0-9] |' "$example/../README.md" > shown
test "$(wc -l < shown)" -eq 5
while read -r line; do expect_text rows "$line"; done < shown

# A second run replaces the cards.
"$PROGRAM" "$example" cards --gauge Bahadurabad --map 19.50 --map 20.50 2> warnings
expect_text cards/card-char-para.html 'At <b>20.50 m</b>'
test "$(grep -c '<figure>' cards/card-char-para.html)" = 2

# README.md shows the example's forecast, and all of its bulletin.
"$PROGRAM" "$example" cards --gauge Bahadurabad --forecast "$example/forecast.csv" --lead 120 > bulletin 2> warnings
test "$(wc -l < bulletin)" -eq 3
cat "$example/forecast.csv" bulletin > shown
while read -r line; do expect_text "$example/../README.md" "    $line"; done < shown

# A bulletin that can't be printed fails the run.
if [ -w /dev/full ]; then
  code=0
  "$PROGRAM" "$example" cards --gauge Bahadurabad --forecast "$example/forecast.csv" > /dev/full 2> warnings || code=$?
  test "$code" = 3
  expect_text warnings 'the bulletin is incomplete'
fi
