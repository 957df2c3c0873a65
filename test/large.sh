#!/bin/sh
# Runs each command of the built program, $PROGRAM, on 25 neighborhoods. It runs in an empty folder.
set -eu
. "$(dirname "$0")/helpers.sh"

# Prints a 5 by 5 suburb, with a diagonal border across each block and a very loose tolerance.
suburb() {
  awk '
    function border(a, b) { printf "border,N%02d,N%02d,%.3f\n", a, b, 0.1 + a * b * 37 % 2399 / 1000 }
    BEGIN {
      print "wards,5\ntolerance,100%"
      for (i = 0; i < 25; i++) {
        printf "neighborhood,N%02d,%d\n", i, 500 + i * i * 613 % 2000
        if (i % 5 < 4) border(i, i + 1)
        if (i < 20) border(i, i + 5)
        if (i % 5 < 4 && i < 20) border(i, i + 6)
        if (i % 5 == 1) printf "community,C%d,N%02d,N%02d,N%02d\n", i, i, i + 1, i + 2
      }
    }'
}

suburb > dense.csv
"$PROGRAM" count dense.csv > count
maps=$(sed -n 's/^Maps: //p' count | tr -d ,)
[ "$maps" -gt 10000000 ]

"$PROGRAM" list dense.csv > list
uses=$(tr -d , < list | awk '$3 ~ /^N[0-9]/ { sum += $2 } END { printf "%.0f", sum }')
expect_equal "wards in all the maps" "$uses" "$((maps * 5))"

"$PROGRAM" pairs dense.csv > pairs
expect_equal "pairs" "$(grep -c '^N[0-9]' pairs)" 300

# The last map, handed back as a proposal, gets the same number.
"$PROGRAM" map dense.csv "$maps" > map
sed -n 's/^\([0-9]\)  *[0-9,]*  N/ward,\1,N/p' map > proposal.csv
"$PROGRAM" rank dense.csv proposal.csv > rank
expect_equal "verdict" "$(head -n 1 rank | tr -d ,)" "The proposal is valid. It's map $maps of $maps."

# A board may cite a map by its number, so no edit to the program should renumber the maps or reorder
# the list. This pins every byte of the five reports.
expect_equal "checksum" "$(cat count list pairs map rank | cksum)" "2511062113 23122660"

# Keeping two together leaves just the wards with both or neither, and the maps that `pairs` counted.
# These two share no border.
{ cat dense.csv; echo together,N18,N06; } > kept.csv
"$PROGRAM" list kept.csv > kept
expect_equal "wards that keep the pair" \
  "$(grep -c '^ *[0-9,]*  *[0-9,]*  N' kept)" "$(awk '$3 ~ /^N[0-9]/ && /N06/ == /N18/' list | wc -l)"
expect_equal "maps that keep the pair" \
  "$(sed -n 's/.* valid wards, \(.*\) maps\./\1/p' kept)" "$(awk '/^N06 +N18/ { print $3 }' pairs)"
