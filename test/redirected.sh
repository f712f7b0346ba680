#!/bin/sh
# The shape's file is kept when it comes in by `< file`, which the simulated machine can't do.
set -eu

printf '0 0\n0 1\n1 1\n1 0\n2 0\n' > square
cp square original
small='--rope 2.5 --friction 0.05 --width 61 --height 21'

for option in --svg --ppm; do
  status=0
  "$PROGRAM" - $small $option square < square > report 2> errors || status=$?
  cmp square original
  [ $status = 2 ]
  [ "$(cat errors)" = 'pumping: saving square would overwrite standard input' ]
done

# It's also kept when the shell has read a spreadsheet's heading from it first.
(echo 'time,level'; cat square) > sheet
cp sheet whole_sheet
status=0
{ read -r heading; "$PROGRAM" - $small --svg sheet > report 2> errors || status=$?; } < sheet
cmp sheet whole_sheet
[ $status = 2 ]
[ "$(cat errors)" = 'pumping: saving sheet would overwrite standard input' ]

# Any other file is still replaced, with the same picture as when the shape is named.
"$PROGRAM" square $small --ppm named.ppm > named
"$PROGRAM" - $small --ppm original < square > report
cmp report named
cmp original named.ppm
