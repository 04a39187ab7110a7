#!/bin/sh
# Runs the built program on the example.
set -eu

example=$(dirname "$0")/../example
"$PROGRAM" "$example/rules.json" "$example/history.jsonl" > report.txt
diff "$example/report.txt" report.txt

# A report that couldn't be written has an exit code of its own.
if [ -w /dev/full ]; then
  code=0
  "$PROGRAM" "$example/rules.json" "$example/history.jsonl" > /dev/full || code=$?
  [ "$code" = 3 ]
fi
