#!/bin/sh
# On a real terminal, what one taster typed and left doesn't become part of the next taster's ID.
set -eu

command -v script > /dev/null || { echo "needs script(1) for a terminal" > "$SKIP_FILE"; exit 0; }

wait_for() {
  for _ in $(seq 300); do
    if grep -q "$1" screen; then
      : > screen
      return
    fi
    sleep 0.1
  done
  echo "never shown: $1" >&2
  exit 1
}

answer() {
  wait_for "$1"
  printf "$2"
}

taste() {
  answer 'Your taster ID' "$1\n"
  answer 'Sample 1 of' '7\n'
  answer 'Sample 2 of' '8\n'
}

# The next ID may be read by the leader's own script, or by the next booth.
cat > day <<'END'
greet() { printf 'Your taster ID: '; read -r id; "$PROGRAM" booth study "$id"; }
"$PROGRAM" booth brief Idle
greet
"$PROGRAM" booth study Repeats
greet
sh -c 'echo $$ > pid; exec "$PROGRAM" booth study Killed'
"$PROGRAM" booth study
END

"$PROGRAM" init brief Oat Soy --idle 3s > /dev/null
"$PROGRAM" init study Oat Soy > /dev/null
: > screen
{
  # A score is half typed when the idle limit passes.
  answer 'Sample 1 of' '4'
  taste Ann

  # The last score is typed twice.
  answer 'Sample 1 of' '3\n'
  answer 'Sample 2 of' '5\n5\n'
  taste Bob

  # A score is half typed when the booth is killed.
  answer 'Sample 1 of' '4'
  wait_for 4
  kill -KILL "$(cat pid)"
  taste Cy
  wait_for 'Your scores are saved'
} | timeout 100 script -qec 'sh day' /dev/null | tee transcript >> screen

grep -q 'No score came in time' transcript
test "$("$PROGRAM" scores study | awk -F, '{ printf "%s:%s ", $1, $8 }')" \
  = "taster:score Ann:7 Ann:8 Repeats:3 Repeats:5 Bob:7 Bob:8 Cy:7 Cy:8 "
