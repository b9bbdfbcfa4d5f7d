#!/bin/sh
# Tests the output and exit codes of the built program, $PROGRAM. It runs in an empty folder.
set -eu

# Runs a command, saves what it prints in the files out and err, and checks its exit code.
expect_exit() {
  expected_code=$1
  shift
  code=0
  "$@" > out 2> err || code=$?
  if [ "$code" != "$expected_code" ]; then
    echo "$*: expected exit code $expected_code, but got $code: $(cat err)"
    exit 1
  fi
}

expect_text() {
  grep -qF -- "$2" "$1" || { echo "expected '$2' in $1, but got: $(cat "$1")"; exit 1; }
}

example=$(dirname "$0")/../example
run_example() {
  "$PROGRAM" --fields "$example/fields.csv" --villages "$example/villages.csv" \
    --units "$example/units.csv" "$@"
}

expect_exit 0 run_example -o mosaic.svg
expect_text mosaic.svg '<title>Wheat in Faisalabad: 240,715 ha ±14%</title>'

expect_exit 0 run_example --format csv
expect_text out 'Punjab,Chakwal & Jhelum,6,total'

# README.md shows how that table begins.
head -n 3 out | while IFS= read -r line; do
  expect_text "$example/../README.md" "    $line"
done

expect_exit 0 run_example --farmland "$example/farmland.csv"
expect_text out 'Scaled to farmland records: 14 of 14 districts.'
[ ! -s err ] || { echo "expected no warning, but got: $(cat err)"; exit 1; }

expect_exit 0 run_example --by-zone
expect_text out '>Zone: Rainfed</text>'
expect_text out ' in Pishin: '

# An input is safe under any of its names.
cp "$example/fields.csv" fields.csv
ln fields.csv hard-link.csv
ln -s fields.csv soft-link.csv
for name in fields.csv "$PWD/fields.csv" hard-link.csv soft-link.csv; do
  expect_exit 2 "$PROGRAM" --fields fields.csv --villages "$example/villages.csv" \
    --units "$example/units.csv" -o "$name"
  expect_text err 'is one of the inputs'
  cmp "$name" "$example/fields.csv"
done

# Nor can a later option hide it.
expect_exit 2 "$PROGRAM" --fields=fields.csv --fields "$example/fields.csv" \
  --villages "$example/villages.csv" --units "$example/units.csv" -o fields.csv
expect_text err '--fields was given more than once'
cmp fields.csv "$example/fields.csv"

expect_exit 2 "$PROGRAM" --fields missing --villages missing --units missing
expect_text err 'no such file or folder'

expect_exit 0 "$PROGRAM" --help
expect_text out usage
