#!/bin/sh
# Runs the built program, $PROGRAM, on real files and links. It starts in an empty folder.
set -e

expect_exit() {
  expected_code=$1
  shift
  code=0
  "$PROGRAM" "$@" > printed 2> errors || code=$?
  if [ "$code" != "$expected_code" ]; then
    echo "$*: expected exit code $expected_code, but got $code: $(cat errors)"
    exit 1
  fi
}

printf 'Tqpe Reel>' > a
printf '>lleeR epaT' > b
printf 'size 5\nchecksum xor\n' > layout
expect_exit 1 a b layout --out out --record record
[ "$(cat out)" = 'Tape Reel>' ]
grep -q 'the second reading is reversed' printed
grep -q 'Every block passes its checksum, but the bytes may be backward' printed
expect_exit 0 --direction reversed b a layout --out out --record record
[ "$(cat out)" = 'Tape Reel>' ]

# An input is safe under any other name.
mkdir folder
ln -s .. folder/up
printf 'first 1 61\n' > eye
expect_exit 0 --direction forward --checked eye a b layout --out out --record record
grep -q '^1,0x61,checked,' record
inputs=$(cat a b layout eye)
for input in a b layout eye; do
  ln -s $input soft_$input
  ln $input hard_$input
  for name in soft_$input hard_$input folder/../$input folder/up/$input "$PWD/$input"; do
    checked=$([ $input != eye ] || echo --checked eye)
    expect_exit 2 a b layout $checked --out "$name" --record record
    expect_exit 2 a b layout $checked --out out --record "$name"
  done
done
expect_exit 2 soft_a b layout --out a --record record
[ "$(cat a b layout eye)" = "$inputs" ]

# The bytes don't replace the record through a link to a file that doesn't exist yet.
ln -s new_record to_record
ln -s new_out to_out
expect_exit 3 a b layout --out to_record --record new_record
expect_exit 3 a b layout --out new_out --record to_out
[ "$(cat errors)" = 'tworeads: --out and --record are the same file' ]
grep -q '^offset,' new_record
grep -q '^offset,' new_out

expect_exit 0 --help
grep -q usage printed
