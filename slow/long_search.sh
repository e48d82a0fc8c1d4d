#!/bin/sh
# Searches to the limit of 500 seeds for an expert between twelve kept puzzles. From seed 1 on, the
# first that fits is 1539. Each run takes about a minute, so the gate doesn't run this. Start it in an
# empty folder, with the built program's path in PROGRAM.
set -e

place=0
for number in 120 613 1106 1395 1007 1049 "" 1297 1295 991 1193 317 1051; do
  place=$((place + 1))
  printf 'P%s\texpert\t%s\n' "$place" "$number"
done >names.txt

"$PROGRAM" class --names names.txt --seed 1040 >list
[ "$(sed -n 8p list | cut -f 1,4)" = "$(printf '7\t1539')" ]

for seed in 1039 1; do
  code=0
  "$PROGRAM" class --names names.txt --seed "$seed" --out set >list 2>message || code=$?
  [ "$code" = 2 ] || { echo "--seed $seed exited with $code" >&2; exit 1; }
  [ ! -s list ]
  [ ! -e set ]
  grep -q "place 7.*another --seed.*drop a neighbor's number" message
done
