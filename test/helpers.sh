# What the scripts here and in slow/ share. This has no #! line, so it isn't run as a test.

# Takes a label, the value that was found, and the one to expect.
expect_equal() {
  [ "$2" = "$3" ] || { echo "$1: expected $3, but got $2"; exit 1; }
}

# Takes a file, and some text that it has to contain.
expect_text() {
  grep -qF -- "$2" "$1" || { echo "expected '$2' in $1, but got: $(cat "$1")"; exit 1; }
}

# Takes the exit code to expect, and then a command. What that prints goes in the files out and err.
expect_exit() {
  expected_code=$1
  shift
  code=0
  "$@" > out 2> err || code=$?
  if [ "$code" != "$expected_code" ]; then
    echo "$*: expected exit code $expected_code, but got $code: $(cat err)"
    exit 1
  fi
}

# The same, but takes the program's arguments in place of a command, and allows it 15 seconds.
in_seconds() {
  expected_code=$1
  shift
  expect_exit "$expected_code" timeout 15 "$PROGRAM" "$@"
}
