#!/bin/sh
# Renames all of a study's 40 products at the same moment, against the kernel's locks and modes.
set -eu

# This is the umask for booths that run under another account.
umask 002
"$PROGRAM" init study $(seq -f 'Draft-%g' 40) --scale 40 > /dev/null
seq 40 | "$PROGRAM" booth study Ann > /dev/null
cp study/study.json study.before
"$PROGRAM" sheet study > sheet.before
"$PROGRAM" report study > report.before
"$PROGRAM" scores study > scores.before

for number in $(seq 40); do
  "$PROGRAM" rename study "Draft-$number" "Final-$number" > "$number.out" &
done
wait

for number in $(seq 40); do
  test "$(cat "$number.out")" = "Renamed Draft-$number to Final-$number."
done

for command in sheet report scores; do
  "$PROGRAM" "$command" study > after
  sed s/Draft-/Final-/g "$command.before" | cmp - after
done

cmp study.before study/study.json
test "$(stat -c %a study/study-key.json)" = 600

# An editor may have left the key open to others.
chmod 664 study/study-key.json
"$PROGRAM" rename study Final-1 Final-1 > /dev/null
test "$(stat -c %a study/study-key.json)" = 600
