#!/bin/sh
# On a real terminal, a score that was typed and left doesn't become part of the next taster's ID.
set -eu

command -v script > /dev/null || { echo "needs script(1) for a terminal" > "$SKIP_FILE"; exit 0; }

wait_for() {
  for _ in $(seq 600); do
    if grep -q "$1" screen; then return; fi
    sleep 0.1
  done
}

"$PROGRAM" init study Oat Soy --idle 3s > /dev/null
: > screen
{
  wait_for 'Sample 1 of'
  printf 4
  wait_for 'Your taster ID'
  printf 'Bob\n7\n8\n'
  wait_for 'Your scores are saved'
} | script -qec '"$PROGRAM" booth study Ann; "$PROGRAM" booth study' /dev/null >> screen

grep -q 'No score came in time' screen
test "$("$PROGRAM" scores study | awk -F, '{ printf "%s ", $1 }')" = "taster Bob Bob "
