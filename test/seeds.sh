#!/bin/sh
# Checks that the built program, $PROGRAM, still gives each seed the puzzle that it always has. A
# teacher may print a key weeks after its sheet, so if this fails, mend the program and not the sums.
# Only the numbers and places in the story are summed, so the pages are free to look different.
set -e

check() {
  level=$1 last_seed=$2 expected=$3
  for seed in -9223372036854775808 $(seq -1 "$last_seed") 9223372036854775807; do
    "$PROGRAM" sheet --level "$level" --seed="$seed"
  done >sheets

  found=$(grep -E '>(The tank is|Its four walls|The gecko is|The cricket is) ' sheets |
    sed 's/<[^>]*>//g' | grep -owE '[0-9]+|left|right|front|back|top|bottom|no lid|sand' | cksum)
  if [ "$found" != "$expected" ]; then
    echo "the $level seeds give other puzzles: their sum is $found, and was $expected" >&2
    exit 1
  fi
}

check beginner 300 "3184807654 20174"
check intermediate 300 "1883930498 20158"
check expert 40 "3327005725 2987"
