#!/bin/sh
# Runs the built program, $PROGRAM, on real files and links. It starts in an empty folder.
set -e

expect_exit() {
  expected_code=$1
  shift
  code=0
  "$PROGRAM" "$@" > printed 2> errors || code=$?
  if [ "$code" != "$expected_code" ]; then
    echo "$*: expected exit code $expected_code, but got $code: $(cat errors)"
    exit 1
  fi
}

printf 'Tqpe Reel>' > a
printf '>lleeR epaT' > b
printf 'size 5\nchecksum xor\n' > layout
expect_exit 0 a b layout --out out --record record
[ "$(cat out)" = 'Tape Reel>' ]
grep -q 'the second reading is reversed' printed

# An input is safe under any other name.
ln -s a soft
ln b hard
expect_exit 2 a b layout --out soft --record record
expect_exit 2 a b layout --out out --record hard
[ "$(cat a b)" = 'Tqpe Reel>>lleeR epaT' ]

expect_exit 0 --help
grep -q usage printed
