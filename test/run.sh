#!/bin/sh
# Runs the built program, $PROGRAM, on the example community. It starts in an empty folder.
set -eu
example="$(dirname "$0")/../example"

"$PROGRAM" "$example" --out printed > plan
grep -qF '1.  first-rain  0:19  English  Nura' plan
cmp plan printed/plan.txt
test "$(ls printed/*.html | wc -l)" -eq 57

# The same sheets give the same programs.
cp -R printed first
"$PROGRAM" "$example" --out printed > /dev/null
diff -r first printed

"$PROGRAM" --help > help
grep -qF usage help
