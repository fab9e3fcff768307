#!/bin/sh
# Runs the built program, $PROGRAM, on the example community. It starts in an empty folder.
set -eu
example="$(dirname "$0")/../example"

"$PROGRAM" "$example" --out printed > plan
grep -qF '1.  first-rain  0:19  English  Nura' plan
cmp plan printed/plan.txt
test "$(ls printed/*.html | wc -l)" -eq 57

# README.md shows the start of that plan.
sed -n '/^    2027-03-21  Feast/,/^Further down/s/^    //p' "$example/../README.md" > shown
head -n 13 plan | grep . | cmp - shown

# The same sheets give the same programs.
cp -R printed first
"$PROGRAM" "$example" --out printed > /dev/null
diff -r first printed

# A held Feast's rows can be pasted into the example's heard.csv, as README.md says.
cp -R "$example" ours
grep '^2027-03-21,' printed/schedule.csv >> ours/heard.csv
"$PROGRAM" ours > later
grep -qF 'Feast of Bahá  already held' later

# That goes on to README.md's change in mid-year: Ben can't come to the second Feast.
cp -R printed handed-out
sed 's/Ana; Ben; Nura/Ana; Carmen; Nura/' "$example/feasts.csv" > ours/feasts.csv
"$PROGRAM" ours --keep printed/schedule.csv --out printed > later
test "$(tail -n 1 later)" = 'Changed: 2027-04-09.'
for page in printed/*.html; do
  case "$page" in
    printed/2027-04-09-*) ;;
    *) cmp "$page" "handed-out/${page#printed/}" ;;
  esac
done

# Deleting a Feast's rows from a copy plans just that Feast afresh.
grep -v '^2027-04-28,' printed/schedule.csv > kept.csv
"$PROGRAM" ours --keep kept.csv --out printed > later
test "$(grep -c '  unchanged$' later)" -eq 17
grep -q '^2027-04-28 .* of 2:00$' later

"$PROGRAM" --help > help
grep -qF usage help
