#!/bin/bash
# However the readings reach the built program, $PROGRAM, --out keeps them and replaces other files.
set -eu

by_name() { "$PROGRAM" in.csv "$@"; }
by_link() { "$PROGRAM" link.csv "$@"; }
by_redirect() { "$PROGRAM" /dev/stdin "$@" < in.csv; }
by_dash_redirect() { "$PROGRAM" - "$@" < in.csv; }
by_dash() { cat in.csv | "$PROGRAM" - "$@"; }
by_stdin() { cat in.csv | "$PROGRAM" /dev/stdin "$@"; }
by_substitution() { "$PROGRAM" <(cat in.csv) "$@"; }
by_fifo() { timeout 20 sh -c 'cat in.csv > fifo' & "$PROGRAM" fifo "$@"; }
ways='by_name by_link by_redirect by_dash_redirect by_dash by_stdin by_substitution by_fifo'

# The long log doesn't fit in a pipe's buffer, and has a byte-order mark and CR LF.
printf 'time,gate,booth,bay,empty\n06:00,0,0,0,yes\n06:10,10,8,7,\n06:20,15,15,15,yes\n' > short
awk 'BEGIN { printf "\357\273\277time,gate,booth,bay,empty\r\n"
  for (n = 0; n < 3600; n++) printf "06:%02d:%02d,%d,%d,%d,yes\r\n", n / 60, n % 60, n, n, n }' > long
ln -s in.csv link.csv
mkfifo fifo

for log in short long; do
  cp "$log" in.csv
  "$PROGRAM" in.csv > chart
  for way in $ways; do
    echo "$log, $way"
    for out in in.csv link.csv; do
      code=0
      "$way" -o "$out" > printed 2> err || code=$?
      cmp in.csv "$log"
      [ "$code" = 2 ]
      [ ! -s printed ]
      grep -q overwrite err
    done

    rm -f other
    "$way" -o other
    cmp other chart
    sed s/time/TIME/ in.csv > other
    "$way" -o other
    cmp other chart
  done
done

# An ordinary file is known by its identity, so a copy of it can be replaced.
cp in.csv other
by_name -o other
cmp other chart
