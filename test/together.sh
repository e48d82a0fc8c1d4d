#!/bin/sh
# Starts two runs of the built program, $PROGRAM, on one real folder, 300 times. Both have to succeed,
# and leave just what one of them would alone. It starts in an empty folder.
set -e

save() { "$PROGRAM" class --names names.txt --seed "$1" --out "$2" >/dev/null; }

printf 'Ada\nBen\n' >names.txt
save 100 first
save 200 second

for try in $(seq 300); do
  if [ $((try % 10)) = 0 ]; then rm -r set; fi
  save 100 set &
  save 200 set
  wait $!
  diff -r set first >/dev/null || diff -rq set second
done
