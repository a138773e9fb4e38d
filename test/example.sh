#!/bin/sh
# Prints the README's example, with the built-in tables and with the same tables as files.
set -e
project=$(dirname "$0")/..
cp "$project/examples/shamba.json" "$project/tables/friction.csv" "$project/tables/outlets.csv" .

"$PROGRAM" shamba.json --print > sample.txt
"$PROGRAM" shamba.json --friction friction.csv --outlets outlets.csv --print > supplied.txt
test "$(grep -c PASSES supplied.txt)" = 3

# They differ only by the warning about sample tables.
tail -n +4 sample.txt | cmp - supplied.txt

# README.md shows just what's printed.
sed -n '/^\$ tmp\/main examples\/shamba.json --print$/,/^```$/p' "$project/README.md" |
  sed '1d;$d' | cmp - sample.txt
