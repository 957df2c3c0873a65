#!/bin/sh
# The built program, $PROGRAM, has to compare a proposal with two million maps of 32 neighborhoods
# in seconds. It runs in an empty folder.
set -eu
. "$(dirname "$0")/helpers.sh"

# Prints a suburb that's six blocks wide, with this many wards and this tolerance.
suburb() {
  awk -v wards="$1" -v tolerance="$2" '
    function border(a, b) { printf "border,N%02d,N%02d,%.3f\n", a, b, 0.1 + a * b * 37 % 2399 / 1000 }
    BEGIN {
      print "wards," wards "\ntolerance," tolerance
      for (i = 0; i < 32; i++) {
        printf "neighborhood,N%02d,%d\n", i, 500 + i * i * 613 % 2000
        if (i % 6 < 5 && i < 31) border(i, i + 1)
        if (i < 26) border(i, i + 6)
        if (i % 3 == 0 && i < 25) border(i, i + 7)
        if (i % 4 == 0) printf "community,C%d,N%02d,N%02d\n", i, i, i + 1
      }
    }'
}

# Takes the exit code to expect, a map's number, and the people that `better` said it moves.
expect_moved() {
  in_seconds "$1" changes suburb.csv proposal.csv "$2"
  grep -qx "People moved: $3" out || { echo "map $2 should move $3: $(cat out)"; exit 1; }
}

# Takes a number, the label of a figure, and the report that has it.
expect_at_least() {
  figure=$(sed -n "s/^$2: \([0-9,]*\).*/\1/p" "$3" | tr -d ,)
  [ "$figure" -ge "$1" ] || { echo "$2: expected at least $1, but got $figure"; exit 1; }
}

# Takes the number of wards, the tolerance, the number of a poor map, and any together rows.
check() {
  { suburb "$1" "$2"; printf '%b' "${4-}"; } > suburb.csv
  "$PROGRAM" count suburb.csv > count
  expect_at_least 2000000 Maps count

  # Most maps are better than this proposal, and any of those could be in the table.
  "$PROGRAM" map suburb.csv "$3" | sed -n 's/^\([0-9]*\)  *[0-9,]*  N/ward,\1,N/p' > proposal.csv
  in_seconds 0 better suburb.csv proposal.csv
  mv out better
  expect_at_least 1000000 'Better maps' better
  expect_moved 0 $(sed -n 9p better)
  expect_moved 0 $(tail -n 1 better)

  # Every map is far from wards that are scattered over the suburb.
  awk -v wards="$1" 'BEGIN {
    for (i = 0; i < 32; i++) members[i % wards] = members[i % wards] sprintf(",N%02d", i * 7 % 32)
    for (ward = 0; ward < wards; ward++) print "ward,W" ward members[ward]
  }' > proposal.csv
  in_seconds 1 better suburb.csv proposal.csv
  expect_moved 1 $(sed -n 's/^The nearest valid map is map \(.*\), which moves/\1/p' out)
}

check 4 24% 1,300,000
check 20 54% 165,000
check 4 60% 2,600,000 'together,N08,N09,N14\ntogether,N22,N29\ntogether,N00,N01\n'
