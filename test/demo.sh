#!/bin/sh
# Runs the demo as README.md does, and compares the whole report.
set -eu

demo=$(dirname "$0")/../demo
python3 "$demo/make_run.py" run
code=0
"$PROGRAM" "$demo/order.txt" run > report || code=$?
[ "$code" = 1 ] || { echo "expected exit code 1, but got $code"; exit 1; }
diff "$demo/report.txt" report

code=0
"$PROGRAM" "$demo/order.txt" run --next-run > advised || code=$?
[ "$code" = 1 ] || { echo "expected exit code 1 with --next-run, but got $code"; exit 1; }
{ cat "$demo/report.txt"; echo; cat "$demo/advice.txt"; } | diff - advised
