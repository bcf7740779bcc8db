#!/bin/sh
# Against the kernel's locks, a booth that's stalled as it replaces the study erases nobody's
# scores, even if study.lock is removed.
set -eu

strace -o /dev/null true || { echo "needs strace(1) to stall a booth" > "$SKIP_FILE"; exit 0; }

"$PROGRAM" init study Oat Soy > /dev/null

# Her saves are for her seat and for each score, so the third is her last.
: > renames
printf '7\n4\n' | strace -o renames -e trace=/^rename -e inject=/^rename:delay_enter=3s:when=3 \
  "$PROGRAM" booth study Ann > /dev/null &
ann=$!
for _ in $(seq 600); do
  if [ "$(grep -c ^rename renames)" = 3 ]; then break; fi
  sleep 0.1
done
test "$(grep -c ^rename renames)" = 3

rm study/study.lock
printf '1\n2\n' | "$PROGRAM" booth study Bob > /dev/null
wait "$ann"
test "$("$PROGRAM" scores study | awk -F, '{ printf "%s:%s ", $1, $8 }')" \
  = "taster:score Ann:7 Ann:4 Bob:1 Bob:2 "
