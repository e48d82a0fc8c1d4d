#!/bin/sh
# Runs the built program, $PROGRAM, at every level and with the extreme seeds, and checks that each
# page is well-formed XML. It starts in an empty folder.
set -e

for level in beginner intermediate expert; do
  for seed in -9223372036854775808 0 1 2 3 4 5 6 7 8 9223372036854775807; do
    for page in sheet key; do
      "$PROGRAM" "$page" --level "$level" --seed="$seed" --out "$page-$level$seed.svg"
    done
  done
done

"$PROGRAM" sheet | cmp - sheet-beginner1.svg
"$PROGRAM" --help | grep -q usage

python3 - ./*.svg <<'END'
import sys
from xml.etree import ElementTree

for name in sys.argv[1:]:
    assert ElementTree.parse(name).getroot().tag == "{http://www.w3.org/2000/svg}svg", name
END
