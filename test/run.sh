#!/bin/sh
# Runs the built program on the example and on a case, as README.md says to.
set -eu

example=$(dirname "$0")/../example
"$PROGRAM" "$example/rules.json" "$example/history.jsonl" > report.txt
diff "$example/report.txt" report.txt

mkdir tmp
ln -s "$PROGRAM" tmp/main
ln -s "$(dirname "$0")/../cases" cases
sh cases/grant.txt > report.txt
sed '1,/^# It exits with 0/d' cases/grant.txt | diff - report.txt

# A report that couldn't be written has an exit code of its own.
if [ -w /dev/full ]; then
  code=0
  "$PROGRAM" "$example/rules.json" "$example/history.jsonl" > /dev/full || code=$?
  [ "$code" = 3 ]
fi
