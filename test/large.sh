#!/bin/sh
# Runs a large study through the built program: 15 products, and 120 tasters at 6 booths.
set -eu

"$PROGRAM" init study $(seq -f 'Recipe-%g' 15) --scale 15 > /dev/null
test "$(stat -c %a study/study-key.json)" = 600
"$PROGRAM" sheet study > sheet

# Each taster gives a product its own number as its score, which shows any that's miscredited.
awk 'NR > 1 { sub("Recipe-", "", $4); print $3, $4 }' sheet > answers

taste() {
  mkfifo "$1.in"
  "$PROGRAM" booth study "$1" < "$1.in" | tee "$1.screen" | {
    exec 4> "$1.in"
    read -r _welcome
    IFS=: read -r _label codes
    for code in $codes; do sed -n "s/^$code //p" answers >&4; done
    cat > /dev/null
  }
}

for booth in $(seq 6); do
  for turn in $(seq 20); do taste "T$booth-$turn"; done &
done
wait

"$PROGRAM" report study > report
grep -qx 'Tasters: 120 completed, 0 live, 0 abandoned' report
grep -qE '^Positions +8 +8 +0$' report
grep -qE '^Predecessors +8 +8 +0$' report
test "$("$PROGRAM" scores study | awk -F, '$6 == "Recipe-" $8' | wc -l)" = 1800
test "$(cat ./*.screen | grep -c Recipe)" = 0

# The same again with a ballot of 20 questions, for one round of 30 tasters. A score of 1207 is for
# the twelfth product and the seventh question.
rm -r study ./*.in ./*.screen
"$PROGRAM" init study $(seq -f 'Recipe-%g' 15) --scale 1520 > /dev/null
"$PROGRAM" sheet study > sheet
"$PROGRAM" ballot study $(seq -f 'Note-%g' 20) > /dev/null
awk 'NR > 1 {
  sub("Recipe-", "", $4)
  for (question = 1; question <= 20; question++) print $3, 100 * $4 + question
  print $3, "y"
}' sheet > answers

for booth in $(seq 6); do
  for turn in $(seq 5); do taste "T$booth-$turn"; done &
done
wait

"$PROGRAM" report study > report
grep -qx 'Tasters: 30 completed, 0 live, 0 abandoned' report
grep -qE '^Positions +2 +2 +0$' report
grep -qE '^Predecessors +2 +2 +0$' report
test "$(awk '/^Note-/ { title = $1 }
  $1 == "Recipe-" int($3 / 100) && $2 == 30 && title == "Note-" $3 % 100' report | wc -l)" = 300
test "$("$PROGRAM" scores study \
  | awk -F, '$6 == "Recipe-" int($9 / 100) && $8 == "Note-" $9 % 100' | wc -l)" = 9000
test "$(cat ./*.screen | grep -c Recipe)" = 0
