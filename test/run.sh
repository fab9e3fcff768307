#!/bin/sh
# Tries the built program, $PROGRAM, in an empty folder.
set -eu

mkdir community
printf 'id,language,source,text\nlamp,English,Book,The lamp is lit.\n' > community/passages.csv
printf 'name,languages,max_words\nAna,English,any\n' > community/readers.csv
printf 'date,name,minutes,languages\n2027-03-21,Bahá,1,English\n' > community/feasts.csv
echo date,passage > community/picks.csv
echo date,passage > community/heard.csv

"$PROGRAM" community > plan
grep -qF '1.  lamp  0:12  English  Ana' plan

"$PROGRAM" --help > help
grep -qF usage help
