#!/bin/sh
# Tests the output and exit codes of the built program, $PROGRAM.
set -eu

# Runs a command, saves what it prints in the files out and err, and checks its exit code.
expect_exit() {
  expected_code=$1
  shift
  code=0
  "$@" > out 2> err || code=$?
  if [ "$code" != "$expected_code" ]; then
    echo "$*: expected exit code $expected_code, but got $code: $(cat err)"
    exit 1
  fi
}

expect_text() {
  grep -qF -- "$2" "$1" || { echo "expected '$2' in $1, but got: $(cat "$1")"; exit 1; }
}

# A scratch folder keeps the sample from replacing the team's units.txt when this is run by hand.
project=$(cd "$(dirname "$0")/.." && pwd)
case $PROGRAM in /*) ;; *) PROGRAM=$PWD/$PROGRAM ;; esac
scratch=$(mktemp -d)
trap 'rm -rf "$scratch"' EXIT
cd "$scratch"
cp "$project/testdata/units.txt" .

expect_exit 0 "$PROGRAM" convert 1 'Fl. Oz.' ml
expect_text out '1 fluid ounce = 29.57353 millilitre (exactly 29.5735295625)'

expect_exit 1 "$PROGRAM" convert 1 kg l
expect_text err "needs the product's density"

expect_exit 2 "$PROGRAM" check --units missing
expect_text err 'no such file or folder'

expect_exit 0 "$PROGRAM" --help
expect_text out usage
