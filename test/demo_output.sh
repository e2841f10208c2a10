#!/bin/sh
# Runs the built demo with its standard output on a real file, and on a real device that's full.
set -eu

if [ ! -c /dev/full ]; then
  echo "there's no /dev/full" > "$SKIP_FILE"
  exit 0
fi

work=$(mktemp -d)
trap 'rm -rf "$work"' EXIT
stet build demo/main.stet --dev -o "$work/demo"
mkdir "$work/out"

# Takes the exit code that's right, where standard output goes, and the demo's arguments.
expect_exit() {
  right=$1 output=$2 code=0
  shift 2
  "$work/demo" "$@" > "$output" 2> "$work/errors" || code=$?
  [ "$code" = "$right" ] || wrong "demo $* > $output exited with $code, and not $right"
}

expect_refusal() {
  expect_exit 2 /dev/full "$@"
  grep -q "couldn't write the report" "$work/errors" || wrong "demo $* didn't say why"
  [ -z "$(ls -A "$work/out")" ] || wrong "demo $* left a file"
}

wrong() {
  echo "$1" >&2
  exit 1
}

for right_export in demo/after.csv demo/before.csv; do
  expect_refusal demo/before.csv "$right_export" "$work/out/differences.csv"
  expect_refusal demo/before.csv "$right_export"
done

# demo/main.tests has the report in full, and demo/differences.tests has the file.
expect_exit 1 "$work/report" demo/before.csv demo/after.csv "$work/out/differences.csv"
[ "$(wc -l < "$work/report")" -eq 47 ] || wrong "the report isn't whole"
[ "$(wc -l < "$work/out/differences.csv")" -eq 15 ] || wrong "the file isn't whole"
