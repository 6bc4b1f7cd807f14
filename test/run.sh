#!/bin/sh
# Tests the output and exit codes of the built program, $PROGRAM. It runs in an empty folder.
set -eu

# Runs the program, saves what it prints in the files out and err, and checks its exit code.
expect_exit() {
  expected=$1
  shift
  code=0
  "$PROGRAM" "$@" > out 2> err || code=$?
  [ "$code" = "$expected" ] || { echo "$*: exited with $code, not $expected: $(cat err)"; exit 1; }
}

expect_line() {
  grep -qE -- "$2" "$1" || { echo "expected '$2' in $1, but got: $(cat "$1")"; exit 1; }
}

# A float would round these counts.
cat > largest.csv <<END
variant,visitors,purchases,split
old,4611686018427387903,3,1
new,4611686018427387904,40,1
END
expect_exit 0 --min-gain 0 largest.csv
expect_line out '^old +4611686018427387903 +3 '
expect_line out '^Total +9223372036854775807 +43$'
expect_line out '^new +better '

expect_exit 2 --min-gain 0 missing.csv
expect_line err 'no such file or folder'

expect_exit 0 --help
expect_line out usage
