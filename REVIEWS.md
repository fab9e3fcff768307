# Reviews

## 2027-01-09, at 6585a7d
Two bugs, both in matching names. No text was altered, no reader got what they hadn't accepted, and no pick or closing was displaced.

### Bugs
In both, readers.csv has `Ana,English,any`, feasts.csv has one Feast of 1 minute in English on 2027-03-21, and the other sheets have just their headings unless a row is given.

**1. An id that starts with a straight apostrophe and has a digit isn't found, even when it's typed exactly.** passages.csv is:

    id,language,source,text,seconds
    'Abdu'l-Bahá 1,English,S,one,45
    other,English,S,two,45

| Input | Right answer | What it did |
|-|-|-|
| heard.csv has `2027-03-02,'Abdu'l-Bahá 1` | `other` is read, since it has never been heard (NOTES.md, rule 6) | Reads `'Abdu'l-Bahá 1` again after 19 days, and warns that `"Abdu'l-Bahá 1"` isn't in passages.csv |
| picks.csv has `2027-03-21,'Abdu'l-Bahá 1` | It's the host's pick (rule 4) | Exits with 1: `"Abdu'l-Bahá 1" isn't in passages.csv` |
| The Feast's `closing` is `'Abdu'l-Bahá 1` | The Feast ends with it (rule 14) | Exits with 1, with the same message |
| The file for `--keep` has the typed row `2027-03-21,'Abdu'l-Bahá 1,English,Ana` | `unchanged` | `changed`, with `Was: Abdu'l-Bahá 1, English, Ana` |

Such ids are natural here: picks of `'Izzat-prayer-2` and `'Alá' 2` are refused too. `'Abdu'l-Bahá unity` and `‘Abdu’l-Bahá 1` work, and so does the program's own schedule.csv. If passages.csv also has the id without its first apostrophe, the Feast closes with that other passage, and nothing warns of it.

**2. Turkish names don't match across case.** The one passage has the theme `ışık`, and the Feast has `Işık`, which is the same word with a capital. The passage should be read, since NOTES.md says that names match "whatever their case". The program is empty, with the warning `Nothing is on the theme "Işık"`. Likewise a reader of `ingilizce` is given nothing in `İngilizce`, and a pick for `ipek` is refused when the reader is `İpek`. This is minor, since each case gave a warning or an error.

### For the owner to decide
Each was tried. All but the last two are as README.md or NOTES.md describes, but could hurt.
- **A closing's language is chosen with no regard to the time.** A 1-minute Feast in English and Persian has a 0:30 pick in English, and a closing of 0:25 in English or 2:10 chanted in Persian. It gets the chant, and runs 1:40 over. With `--keep`, a new closing's chant pushed out both kept readings, where its English would have spared them.
- **A closing that's also an early pick stops the whole run.** Hosts who have picked the prayer first until now will meet this. It's the open question in NOTES.md.
- **With `--keep`, a former closing stays as an ordinary reading.** After a change of closing, the old closing prayer opened the Feast.
- **Another gathering in heard.csv on a Feast's date cancels that Feast.** If it has no picks, the plan says `already held` with no warning, even if it has a closing. With `--keep printed/schedule.csv --out printed`, its pages and the only copy of its rows are deleted.
- **`Changed: none` doesn't mean that there's nothing to print.** It's also shown after a passage's text is replaced, when a Feast is new, and when the kept file has lost its later Feasts' rows.
- **An excerpt and its whole passage can be read at one Feast,** with no warning.
- **A file that's saved into the output folder during a run is deleted,** and the run exits with 0.
- **A reader who has left can't just be deleted from readers.csv.** If a held Feast's pick names them, the run exits with 1 until that old row is edited.
- **A passages.csv that's cut short in an unquoted last cell is accepted,** so part of a text is used as the whole. A cut in a quoted cell is refused.

### What else was tried
- 1,500 random years with themes, languages, picks and closings, through the built program, with a separate check of the schedule and the cards. Each was kept as it was, had its first Feast recorded as held, and was kept twice after a Feast and a reader changed. Nothing was wrong.
- Odd sheets: repeated and blank headings, rows of the wrong length, semicolons, bare CRs, an empty file, markup in texts, the years 0 and 9999, and the extremes of `--pace` and `--pause`.
- `--out` as a link, a file, `.`, the community's folder and one with a person's file in it; six runs at once; and `--keep` through a link and a pipe. Nothing was lost. A sheet that's a link to outside its folder is refused.
- 10,000 passages in three or four languages, with ten themes and languages to serve: 4 s for 95 Feasts, and 7 s to keep 19 Feasts of 1,440 minutes.

The pages weren't seen in a browser, as none was at hand.
