#!/bin/sh
# With no population limits, a 5 by 5 grid's maps for every number of wards add up to a published
# figure, A145835 in the OEIS. It takes up to two minutes. Set PROGRAM to the built program.
set -eu
. "$(dirname "$0")/../test/helpers.sh"

folder=$(mktemp -d)
trap 'rm -r "$folder"' EXIT

total=0
for wards in $(seq 1 25); do
  awk -v wards="$wards" 'BEGIN {
    print "wards," wards "\ntolerance,10000%"
    for (i = 0; i < 25; i++) {
      printf "neighborhood,N%02d,100\n", i
      if (i % 5 < 4) printf "border,N%02d,N%02d,1\n", i, i + 1
      if (i < 20) printf "border,N%02d,N%02d,1\n", i, i + 5
    }
  }' > "$folder/grid.csv"
  "$PROGRAM" count "$folder/grid.csv" > "$folder/count"
  total=$((total + $(sed -n 's/^Maps: //p' "$folder/count" | tr -d ,)))
done

expect_equal "maps" "$total" 19719299768
