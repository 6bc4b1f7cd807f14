#!/bin/sh
# Runs 2,000 variants that all need the exact test, which is the slow one.
set -eu
awk 'BEGIN {
  print "variant,visitors,purchases,split"
  for (i = 0; i < 2000; i++) print "v" i ",1000000000000," i % 100 ",1"
}' > many.csv
"$PROGRAM" --min-gain 0 many.csv > out
grep -qE '^Total +2000000000000000 +99000$' out
test "$(grep -cE '^v[0-9]+ +(better|undecided) ' out)" = 1999
