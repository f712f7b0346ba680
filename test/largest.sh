#!/bin/sh
# Runs the largest picture, and the ends of the other ranges, through the built program.
set -eu

printf '0 0\n0 1\n1 1\n1 0\n2 0\n' > square
"$PROGRAM" square --rope 2.5 --friction 0.02 --width 4000 --height 4000 \
  --svg map.svg --ppm map.ppm > report
[ "$(wc -c < map.ppm)" -eq 48000017 ]
[ "$(tail -n 1 map.svg)" = '</svg>' ]
grep -q '^ *1  *37\.' report

printf '0 0\n2 1\n3 0\n' > ramp
for rope in 0.1 100; do
  for friction in 0 10; do
    "$PROGRAM" ramp --rope $rope --friction $friction --deepest $rope \
      --slowest 0.1 --fastest 1000 --width 100 --height 10 --svg map.svg > report
    if [ $friction = 0 ]; then
      grep -q 'The gentlest' report
    else
      grep -q 'No pixel of this map clearly grows' report
    fi
  done
done
