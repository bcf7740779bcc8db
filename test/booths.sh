#!/bin/sh
# Tests real booths against the kernel's locks: a rush of arrivals, a kill and a frozen process.
set -eu

# Nothing writes to this pipe, so a booth that reads it waits at its first sample.
mkfifo silence
exec 3<> silence
booths=
trap 'kill -KILL $booths 2> /dev/null || true' EXIT

same() { [ "$1" = "$2" ] || { echo "expected '$2', but got '$1'"; exit 1; }; }

eventually() {
  for _ in $(seq 600); do
    if "$@"; then return; fi
    sleep 0.1
  done
  echo "never true: $*"
  exit 1
}

sit_down() {
  : > "$2.out"
  "$PROGRAM" booth "$1" "$2" <&3 >> "$2.out" 2>&1 &
  booth=$!
  booths="$booths $booth"
}

is_seated() { grep -q 'Sample 1 of' "$1.out"; }
codes() { sed -n 's/^Your samples, in order: //p' "$@"; }
tasters_are() { [ "$("$PROGRAM" report "$1" | sed -n 1p)" = "Tasters: $2" ]; }

# Twenty-four tasters arrive at once, and each of the six orders goes to four of them.
"$PROGRAM" init rush Oat Soy Rice > /dev/null
for number in $(seq 24); do sit_down rush "T$number"; done
for number in $(seq 24); do eventually is_seated "T$number"; done
same "$(codes T*.out | sort | uniq -c | awk '{ printf "%s ", $1 }')" "4 4 4 4 4 4 "

# A killed booth's order goes to the next arrival, and is still its taster's when they return.
kill -KILL "$booth"
wait "$booth" 2> /dev/null || true
tasters_are rush "0 completed, 23 live, 1 abandoned"
same "$(printf '1\n2\n3\n' | "$PROGRAM" booth rush Newcomer | codes)" "$(codes T24.out)"
same "$(printf '4\n5\n6\n' | "$PROGRAM" booth rush T24 | codes)" "$(codes T24.out)"
tasters_are rush "2 completed, 23 live, 0 abandoned"
kill -KILL $booths 2> /dev/null || true
wait
booths=

# A frozen booth keeps its lock, but loses its session at the idle limit. When it thaws, it can't
# change what its taster has done elsewhere.
"$PROGRAM" init frozen Oat Soy --idle 5s > /dev/null
sit_down frozen Ann
eventually is_seated Ann
kill -STOP "$booth"
eventually tasters_are frozen "0 completed, 0 live, 1 abandoned"
same "$(printf '8\n9\n' | "$PROGRAM" booth frozen Ann | codes)" "$(codes Ann.out)"
printf '1\n1\n' >&3
kill -CONT "$booth"
code=0
wait "$booth" || code=$?
booths=
same "$code" 1
same "$("$PROGRAM" scores frozen | awk -F, '{ printf "%s ", $8 }')" "score 8 9 "
