#!/bin/sh
# Runs the built program, $PROGRAM, on the example community. It starts in an empty folder.
set -eu
example="$(dirname "$0")/../example"

"$PROGRAM" "$example" --out printed > plan
grep -qF '1.  first-rain  0:19  English  Nura' plan
cmp plan printed/plan.txt
test "$(ls printed/*.html | wc -l)" -eq 57

# The same sheets give the same programs.
cp -R printed first
"$PROGRAM" "$example" --out printed > /dev/null
diff -r first printed

# A held Feast's rows can be pasted into the example's heard.csv, as README.md says.
cp -R "$example" ours
grep '^2027-03-21,' printed/schedule.csv >> ours/heard.csv
"$PROGRAM" ours > later
grep -qF 'Feast of Bahá  already held' later

"$PROGRAM" --help > help
grep -qF usage help
