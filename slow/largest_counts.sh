#!/bin/sh
# Tries counts on each side of the largest Int. It takes about a minute and 3 GB. Set PROGRAM to
# the built program.
set -eu
. "$(dirname "$0")/../test/helpers.sh"

folder=$(mktemp -d)
trap 'rm -r "$folder"' EXIT

# Prints a suburb of 32 neighborhoods that all border each other, given the number of wards and the
# first one's population. The others have 100 people each, and a ward has room for one or two.
suburb() {
  awk -v wards="$1" -v first="$2" 'BEGIN {
    print "wards," wards "\ntolerance,45%"
    for (i = 0; i < 32; i++) {
      printf "neighborhood,N%02d,%d\n", i, i == 0 ? first : 100
      for (j = 0; j < i; j++) printf "border,N%02d,N%02d,1\n", i, j
    }
  }'
}

# 13 pairs and 6 singles can be chosen in 32! / (2^13 13! 6!) ways, which just fits. Any two
# neighborhoods are together in 30! / (2^12 12! 6!) of them.
suburb 19 100 > "$folder/fits.csv"
"$PROGRAM" pairs "$folder/fits.csv" | tr -d , > "$folder/pairs"
expect_equal "maps" "$(sed -n 's/.* out of \([0-9]*\) maps:/\1/p' "$folder/pairs")" 7164221267933730000
expect_equal "pairs" "$(grep -c ' 187771928393424375 ' "$folder/pairs")" 496

# The empty neighborhood can join any of 18 wards, so there are 18 * 31! / (2^13 13! 5!) maps, which
# is about 2.4e19.
suburb 18 0 > "$folder/over.csv"
code=0
"$PROGRAM" count "$folder/over.csv" > "$folder/out" 2> "$folder/err" || code=$?
expect_equal "exit code" "$code" 2
expect_equal "output" "$(cat "$folder/out")" ""
expect_equal "error" "$(cat "$folder/err")" \
  "wards: there are more than 9,223,372,036,854,775,807 maps"
