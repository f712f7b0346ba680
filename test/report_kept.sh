#!/bin/sh
# A picture can't go where the report does. The simulated machine has no such names for its output.
set -eu

printf '0 0\n0.7 1\n1 1\n1.25 0\n1.6 0\n' > shape
map='--rope 2.5 --friction 0.02 --width 41 --height 11'
run() { "$PROGRAM" - $map "$@" < shape 2> errors && echo 0 > status || echo $? > status; }
was_refused() {
  [ "$(cat status)" = 2 ]
  [ "$(cat errors)" = "pumping: can't save $1, since the report goes there" ]
}

run --svg out > out
was_refused out
[ ! -s out ]

echo 'an earlier report' > log
run --ppm log >> log
was_refused log
[ "$(cat log)" = 'an earlier report' ]

run --svg /dev/stdout | cat > piped
was_refused /dev/stdout
[ ! -s piped ]
