#!/bin/sh
# Tests the output and exit codes of the built program, $PROGRAM. It runs in an empty folder.
set -eu

printf 'time,gate,booth,bay,empty\n06:00,0,0,0,yes\n06:10,5,3,1,\n' > in.csv
"$PROGRAM" in.csv -o saved
"$PROGRAM" - < in.csv > printed
cmp saved printed

code=0
"$PROGRAM" missing.csv 2> err || code=$?
[ "$code" = 2 ]
grep -q 'no such file or folder' err
