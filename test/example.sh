#!/bin/sh
# Runs the built program on the example in README.md. It starts in an empty folder.
set -eu
example=$(dirname "$0")/../example

expect_text() {
  grep -qF -- "$2" "$1" || { echo "expected '$2' in $1"; exit 1; }
}

"$PROGRAM" "$example" cards --gauge Bahadurabad 2> warnings
expect_text warnings 'Uttar Gram: the height of "Clinic" is unknown'
test "$(wc -l < warnings)" -eq 1
expect_text cards/index.html 'card-uttar-gram.html'

# The seed beds are low, but stay dry until the upper reach tops the sluice, whose crest is 20.10 m.
# That's at 20 + (20.10 - 19.84) / (20.78 - 19.84) = 20.2766 m on the gauge.
expect_text cards/card-uttar-gram.html "Seed beds</td><td class='reading'>20.27 m"
expect_text cards/card-uttar-gram.html "Clinic</td><td class='reading'>Height unknown"

# The high school is cut off with the Upazila road, at 21 + (21.10 - 20.78) / (21.70 - 20.78).
expect_text cards/card-uttar-gram.html "High school</td><td class='reading'>21.34 m"

# A second run replaces the cards.
"$PROGRAM" "$example" cards --gauge Bahadurabad --map 19.50 --map 20.50 2> warnings
expect_text cards/card-char-para.html 'At <b>20.50 m</b>'
test "$(grep -c '<figure>' cards/card-char-para.html)" = 2
