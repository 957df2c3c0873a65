#!/bin/sh
# If a neighborhood is in no valid ward, each command of the built program, $PROGRAM, has to answer
# in seconds. It runs in an empty folder.
set -eu
. "$(dirname "$0")/helpers.sh"

# Prints a flat town of 32 that spirals around Downtown, given the populations of Downtown and N4.
town() {
  awk -v downtown="$1" -v fourth="$2" 'BEGIN {
    print "wards,5\ntolerance,50%\nneighborhood,Downtown," downtown
    for (i = 1; i <= 31; i++) {
      print "neighborhood,N" i "," (i == 4 ? fourth : 1000)
      if (i <= 8) print "border,Downtown,N" i ",1"
      if (i <= 30) print "border,N" i ",N" i + 1 ",1"
      if (i <= 24) print "border,N" i ",N" i + 7 ",1"
      if (i <= 23) print "border,N" i ",N" i + 8 ",1"
    }
  }'
}

# Takes the last line that the latest command should have printed.
expect_ending() {
  expect_equal "last line" "$(cat out err | tail -n 1)" "$1"
}

# Takes the neighborhoods that are in no valid ward.
check() {
  in_seconds 0 count town.csv
  expect_ending "These are in no valid ward: $1."
  grep -qx 'Maps: 0' out
  in_seconds 0 pairs town.csv
  expect_ending 'There are no valid maps, so no pairs to count.'
  in_seconds 1 better town.csv proposal.csv
  expect_ending 'There are no valid maps.'

  no_map="wards: there's no map 1: this suburb has no valid maps"
  in_seconds 2 map town.csv 1
  expect_ending "$no_map"
  in_seconds 2 changes town.csv proposal.csv 1
  expect_ending "$no_map"

  # The whole list has millions of lines, so this only waits for it to start.
  timeout 15 "$PROGRAM" list town.csv 2> err | head -n 6 > out
  grep -q '^ *[0-9,]*  *0  N' out || { echo "list: gave $(cat out err)"; exit 1; }
}

cat > proposal.csv <<'END'
ward,Center,Downtown,N4
ward,Inner,N1,N2,N3,N5,N6,N7,N8,N9
ward,Middle,N10,N11,N12,N13,N14,N15,N16,N17
ward,Outer,N18,N19,N20,N21,N22,N23,N24
ward,Edge,N25,N26,N27,N28,N29,N30,N31
END

# A ward may have 13,500 people.
town 14000 1000 > town.csv
check Downtown

{ town 7000 8000; echo together,Downtown,N4; } > town.csv
check 'Downtown, N4'
