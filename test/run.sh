#!/bin/sh
# Runs the built program on the example.
set -eu

example=$(dirname "$0")/../example
"$PROGRAM" "$example/rules.json" "$example/history.jsonl" > report.txt
diff "$example/report.txt" report.txt
