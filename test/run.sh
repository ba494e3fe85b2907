#!/bin/sh
# Tries the built program, $PROGRAM, at its largest sizes. It runs in an empty folder.
set -eu

# Runs a command, saves what it prints in the files out and err, and checks its exit code.
expect_exit() {
  expected_code=$1
  shift
  code=0
  "$@" > out 2> err || code=$?
  if [ "$code" != "$expected_code" ]; then
    echo "$*: expected exit code $expected_code, but got $code: $(cat err)"
    exit 1
  fi
}

expect_text() {
  grep -qF -- "$2" "$1" || { echo "expected '$2' in $1, but got: $(cat "$1")"; exit 1; }
}

# In a double-eighteen set, each of the 19 numbers is on 20 halves.
expect_largest_set() {
  sed '1d; /^Saved/d' out | tr -s ' ' '\n' | grep . | sort -n | uniq -c | tr -s ' ' > counts
  seq 0 18 | sed 's/^/ 20 /' | diff - counts
}

for grade in easy medium hard; do
  for shape in "" --frame; do
    expect_exit 0 "$PROGRAM" --set 18 --grade $grade $shape --seed 4294967295 --out sheet.svg
    expect_text out "$grade, double-eighteen set"
    expect_largest_set
    expect_text sheet.svg "Answer Key"
  done
done

# The usual boards, which the command suggests when it gives up, have every grade.
for set in $(seq 4 17); do
  for grade in easy medium hard; do
    for shape in "" --frame; do
      expect_exit 0 "$PROGRAM" --set $set --grade $grade $shape --seed 1
    done
  done
done

# The longest board, and the widest frame.
expect_exit 0 "$PROGRAM" --set 18 --size 380x1 --seed 1 --out sheet.svg
expect_largest_set
expect_exit 0 "$PROGRAM" --set 18 --size 96x96 --hole 94x94 --seed 1 --out sheet.svg
expect_largest_set

# The largest set has a hint for each of its 190 dominoes, both printed and on the sheet.
for board in "--grade hard" "--grade hard --frame" "--grade hard --size 95x4" "--size 380x1" \
  "--size 1x380" "--size 96x96 --hole 94x94"; do
  expect_exit 0 "$PROGRAM" --set 18 $board --seed 1 --hints --out sheet.svg
  for file in out sheet.svg; do
    [ "$(grep -o 'Find the [0-9]*-[0-9]*' $file | sort -u | wc -l)" -eq 190 ]
  done
done

# With half of the largest set drawn in, each domino is either listed or has a hint.
for board in "--grade hard" "--grade hard --frame" "--size 380x1" "--size 1x380" \
  "--size 96x96 --hole 94x94"; do
  expect_exit 0 "$PROGRAM" --set 18 $board --seed 1 --start 95 --hints --out sheet.svg
  [ "$(grep -c '^The ' out)" -eq 95 ]
  [ "$(grep -c 'Find the [0-9]' sheet.svg)" -eq 95 ]
  [ "$(grep -oE '(^The|Find the) [0-9]+-[0-9]+' out | sed 's/.* //' | sort -u | wc -l)" -eq 190 ]
  [ "$(grep -c '^<polyline ' sheet.svg)" -eq 190 ]  # An X has two strokes.
done

# The largest set is graded again from its start, which may or may not lower the grade.
expect_exit 0 "$PROGRAM" --set 18 --grade hard --seed 1 --start 20 --hints --out sheet.svg
expect_text out "Puzzle 1: hard, "
expect_exit 0 "$PROGRAM" --set 18 --grade hard --seed 1 --start 95 --hints --out sheet.svg
expect_text out "Puzzle 1: easy (made as hard), "
expect_text sheet.svg "20x19 rectangle · start 95 · made as hard"
[ "$(grep -c 'Rule out' out)" -eq 0 ]

# A puzzle's number makes what it always has. The first checksum is of what's printed, and the
# second is of the sheet.
expect_checksums() {
  expected_sums="$1, $2"
  shift 2
  expect_exit 0 "$PROGRAM" "$@" --explain -o sheet.svg
  sums="$(cksum < out), $(cksum < sheet.svg)"
  [ "$sums" = "$expected_sums" ] || { echo "$*: the checksums changed to $sums"; exit 1; }
}

expect_checksums "3297118818 3190" "655405195 22721" --seed 1
expect_checksums "3640444874 7277" "1163035417 42860" --set 9 --frame --grade hard --seed 2 --paper a4
expect_checksums "1071515923 3299" "3414415302 21928" --size 28x2 --seed 3
expect_checksums "244540244 4406" "1271364947 29460" --seed 1 --hints
expect_checksums "4244142753 15042" "4092936774 89653" --set 12 --grade medium --seed 4 --hints

# The 96x96 frame is one square thick, so it's either easy or ambiguous.
expect_exit 1 "$PROGRAM" --set 18 --size 96x96 --hole 94x94 --grade hard --seed 1
expect_text err "found no hard puzzle"

expect_exit 2 "$PROGRAM" --set 18 --size 380x380 --out refused.svg
expect_text err "can't be tiled"
[ ! -e refused.svg ]

expect_exit 0 "$PROGRAM" --help
expect_text out usage
