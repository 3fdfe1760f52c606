#!/bin/sh
# Builds the demo as README.md shows, and checks what it prints and how it exits.
set -eu

folder=$(mktemp -d)
trap 'rm -rf "$folder"' EXIT
stet build demo/main.stet -o "$folder/demo" > "$folder/report" 2>&1 || { cat "$folder/report"; exit 1; }
if grep 'saved types' "$folder/report"; then
  echo "That note would puzzle a newcomer. Run 'stet accept demo/main.stet', and commit saved/."
  exit 1
fi

# Expects the exit code $1, the output $2 and the error $3, for the arguments that follow.
expect_run() {
  expected="$1|$2|$3"
  shift 3
  code=0
  "$folder/demo" "$@" > "$folder/output" 2> "$folder/error" || code=$?
  found="$code|$(cat "$folder/output")|$(cat "$folder/error")"
  if [ "$found" != "$expected" ]; then
    echo "For '$*', the demo gave: $found"
    exit 1
  fi
}

expect_run 0 "There's no 13 Mill Lane, Ashby. The closest are 11, 15, 9." "" 13
expect_run 0 "There's no 13 Mill Lane, Ashby. The closest are 11, 15, 9." "" １３
expect_run 0 "4 Mill Lane has apartments 101-102, 201-202." "" 4
expect_run 0 "Apartment 201, 4 Mill Lane, Ashby has serial number 6." "" 4 201

usage="usage: demo HOUSE [APARTMENT], such as 7A, or 4 201"
expect_run 2 "" "$usage"
expect_run 2 "" "$usage" x
expect_run 2 "" "$usage" 4 201 1
