#!/bin/sh
# Runs README.md's demo on the built program, $PROGRAM, with real files, sockets and signals.
set -eu

demo=$(dirname "$0")/../demo
export PAYROLL_URL="$URL" PAYROLL_TOKEN=demo

# Waits up to 30 seconds for the teacher's statement to have this line.
wait_for_line() {
  for _ in $(seq 300); do
    if "$PROGRAM" statement year "$1" 2> /dev/null | grep -qxF "$2"; then return; fi
    sleep 0.1
  done
  echo "$1 never had: $2"
  exit 1
}

mkdir -p year/inbox
cp "$demo/district.json" year/
cp "$demo"/timesheets/*.csv year/inbox/

# None of these may stop the worker.
mkdir year/inbox/folder
mkfifo year/inbox/pipe
ln -s ../district.json year/inbox/link
echo nonsense > "year/inbox/$(printf '%0255d' 0)"
echo nonsense > "year/inbox/$(printf 'caf\351.csv')"
truncate -s 1T year/inbox/backup.zip  # This takes no room on the disk.

# Payroll isn't there yet.
code=0
"$PROGRAM" run year --once || code=$?
test $code = 3
test "$(ls year/rejected | wc -l)" = 3
"$PROGRAM" status year | grep -qF 'T100 2026-12-01 afternoon: ELM (4B), OAK (ART)'

python3 "$demo/payroll.py" "$PORT" &
payroll=$!
"$PROGRAM" run year --gather 0s &
worker=$!
trap 'kill $payroll $worker 2> /dev/null || true' EXIT
wait_for_line T100 'Posted: 742.50'
wait_for_line T200 'Posted: 120.00'

"$PROGRAM" resolve year T100 2026-12-01 afternoon Elm
wait_for_line T100 'Posted: 825.00'

kill -TERM $worker
code=0
wait $worker || code=$?
test $code = 143
