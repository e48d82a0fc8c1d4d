#!/bin/sh
# Makes the slowest class, of 60 experts, with the built program, $PROGRAM.
set -e

seq 60 >names.txt
"$PROGRAM" class --names names.txt --level expert --out set >list
[ "$(cut -f 3 list | grep -c expert)" = 60 ]
[ "$(grep -c '>Expert puzzle ' set/sheets.html)" = 60 ]
[ "$(grep -c '>Expert puzzle ' set/keys.html)" = 60 ]
