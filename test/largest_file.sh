#!/bin/sh
# Gives the built program, $PROGRAM, files at its limit on size and just over it.
set -eu

export PAYROLL_URL="$URL" PAYROLL_TOKEN=test
mkdir -p year/inbox year/decisions
cp "$(dirname "$0")/../demo/district.json" year/

# Writes one day for a teacher, with a note that fills the file to this many bytes.
timesheet() {
  printf 'school,teacher,date,revision,morning,afternoon,note\nElm,%s,2026-12-01,1,4B,4B,' "$1" \
    > "year/inbox/$1.csv"
  truncate -s "$2" "year/inbox/$1.csv"
}

timesheet BIG 256000001
timesheet FITS 256000000
truncate -s 256000001 year/decisions/big.json

# There's no payroll, so what's processed stays owed.
code=0
"$PROGRAM" run year --once || code=$?
test $code = 3
test "$("$PROGRAM" status year | grep -F 120.00)" = '  FITS 120.00'
test "$(cat year/rejected/* | grep -cxF 'nothing was processed: the file is over 256 MB')" = 2

truncate -s 1T year/district.json
code=0
"$PROGRAM" run year --once || code=$?
test $code = 2
