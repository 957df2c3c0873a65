#!/bin/sh
# Tests the output and exit codes of the built program, $PROGRAM. It runs in an empty folder.
set -eu
. "$(dirname "$0")/helpers.sh"

examples=$(dirname "$0")/../examples

expect_exit 0 "$PROGRAM" list "$examples/millbrook.csv"
expect_text out 'Ashgrove, Beacon Hill, Elmstead, Juniper'

expect_exit 0 "$PROGRAM" rank "$examples/millbrook.csv" "$examples/proposal.csv"
expect_text out 'Rank 10 of 17 maps'

sed '$d' "$examples/proposal.csv" > unfinished.csv
expect_exit 1 "$PROGRAM" rank "$examples/millbrook.csv" unfinished.csv
expect_text out "Juniper isn't in any ward."

expect_exit 2 "$PROGRAM" list missing
expect_text err 'no such file or folder'

if [ -w /dev/full ]; then
  expect_exit 3 sh -c '"$PROGRAM" list "$1" > /dev/full' sh "$examples/millbrook.csv"
  expect_text err 'the output is incomplete'

  expect_exit 3 sh -c '"$PROGRAM" better "$1" "$2" > /dev/full' sh \
    "$examples/millbrook.csv" "$examples/proposal.csv"
  expect_exit 3 sh -c '"$PROGRAM" changes "$1" "$2" 16 > /dev/full' sh \
    "$examples/millbrook.csv" unfinished.csv
fi

expect_exit 0 "$PROGRAM" --help
expect_text out usage
