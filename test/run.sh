#!/bin/sh
# Runs a small study through the built program.
set -eu

"$PROGRAM" init study Oat Soy > /dev/null
test "$(stat -c %a study/study-key.json)" = 600
test "$("$PROGRAM" sheet study | awk '{ printf "%s ", $4 }')" = "Product Oat Soy Soy Oat "
