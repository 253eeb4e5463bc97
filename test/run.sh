#!/bin/sh
# Runs the built program, $PROGRAM, on real files and links. It starts in an empty folder.
set -e

expect_exit() {
  expected_code=$1
  shift
  code=0
  "$PROGRAM" "$@" > printed 2> errors || code=$?
  if [ "$code" != "$expected_code" ]; then
    echo "$*: expected exit code $expected_code, but got $code: $(cat errors)"
    exit 1
  fi
}

printf 'Tqpe Reel>' > a
printf '>lleeR epaT' > b
printf 'size 5\nchecksum xor\n' > layout
expect_exit 1 a b layout --out out --record record
[ "$(cat out)" = 'Tape Reel>' ]
grep -q 'the second reading is reversed' printed
grep -q 'Every block passes its checksum, but the bytes may be backward' printed
expect_exit 0 --direction reversed b a layout --out out --record record
[ "$(cat out)" = 'Tape Reel>' ]

# An input is safe under any other name.
mkdir folder
ln -s .. folder/up
printf 'first 1 61\n' > eye
expect_exit 0 --direction forward --checked eye a b layout --out out --record record
grep -q '^1,0x61,checked,' record
inputs=$(cat a b layout eye)
for input in a b layout eye; do
  ln -s $input soft_$input
  ln $input hard_$input
  for name in soft_$input hard_$input folder/../$input folder/up/$input "$PWD/$input"; do
    checked=$([ $input != eye ] || echo --checked eye)
    expect_exit 2 a b layout $checked --out "$name" --record record
    expect_exit 2 a b layout $checked --out out --record "$name"
    expect_exit 2 a b layout $checked --out out --record record --data "$name"
  done
done
expect_exit 2 soft_a b layout --out a --record record
[ "$(cat a b layout eye)" = "$inputs" ]

# The bytes don't replace the record through a link to a file that doesn't exist yet.
ln -s new_record to_record
ln -s new_out to_out
expect_exit 3 a b layout --out to_record --record new_record
expect_exit 3 a b layout --out new_out --record to_out
[ "$(cat errors)" = 'tworeads: --out and --record are the same file' ]
grep -q '^offset,' new_record
grep -q '^offset,' new_out

# Nor does the data replace another output, through a link in either direction.
for output in out record; do
  ln -s $output link_to_$output
  ln $output twin_of_$output
  expect_exit 2 a b layout --out out --record record --data link_to_$output
  expect_exit 2 a b layout --out out --record record --data twin_of_$output
  rm out record
  expect_exit 3 a b layout --out out --record record --data link_to_$output
  [ "$(cat errors)" = "tworeads: link_to_$output: --data and --$output are the same file" ]
  [ "$(cat out)" = 'Tape Reel>' ]
  grep -q '^offset,' record
done
ln -s new_data to_data
expect_exit 3 a b layout --out to_data --record record --data new_data
[ "$(cat new_data)" = 'Tape Reel>' ]

# However the data's path is wrong, the other outputs are saved.
ln -s loop loop
for name in nowhere/data a/data folder loop "$(printf '%0300d' 0)"; do
  rm out record
  expect_exit 3 a b layout --out out --record record --data "$name"
  grep -q "^tworeads: $name: " errors
  [ ! -s printed ]
  [ "$(cat out)" = 'Tape Reel>' ]
  grep -q '^offset,' record
done

expect_exit 0 --help
grep -q usage printed
