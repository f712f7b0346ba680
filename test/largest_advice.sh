#!/bin/sh
# Asks for advice on the largest map, with the most riders and the widest slip.
set -eu

printf '0 0\n0 1\n1 1\n1 0\n2 0\n' > square
"$PROGRAM" square --rope 2.5 --friction 0.02 --slowest 22 --fastest 46 --deepest 2.4 \
  --width 4000 --height 4000 --double-in 3600 --slip 25 --riders 2.4,2.45,2.55,2.6 \
  --svg map.svg > report
sed -n '/^To double/,$p' report | grep -q '^ *1  *3[0-9]\.'
grep -q '<polygon' map.svg
[ "$(tail -n 1 map.svg)" = '</svg>' ]
