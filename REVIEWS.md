# Reviews

## 2027-01-09, at 6585a7d
Two bugs, both in matching names. No text was altered, no reader got what they hadn't accepted, and no pick or closing was displaced.

### Bugs
In both, readers.csv has `Ana,English,any`, feasts.csv has one Feast of 1 minute in English on 2027-03-21, and the other sheets have just their headings unless a row is given.

**1. An id that starts with a straight apostrophe and has a digit isn't found, even when it's typed exactly.** passages.csv is:

    id,language,source,text,seconds
    'Abdu'l-Bahá 1,English,S,one,45
    other,English,S,two,45

| Input | Right answer | What it did |
|-|-|-|
| heard.csv has `2027-03-02,'Abdu'l-Bahá 1` | `other` is read, since it has never been heard (NOTES.md, rule 6) | Reads `'Abdu'l-Bahá 1` again after 19 days, and warns that `"Abdu'l-Bahá 1"` isn't in passages.csv |
| picks.csv has `2027-03-21,'Abdu'l-Bahá 1` | It's the host's pick (rule 4) | Exits with 1: `"Abdu'l-Bahá 1" isn't in passages.csv` |
| The Feast's `closing` is `'Abdu'l-Bahá 1` | The Feast ends with it (rule 14) | Exits with 1, with the same message |
| The file for `--keep` has the typed row `2027-03-21,'Abdu'l-Bahá 1,English,Ana` | `unchanged` | `changed`, with `Was: Abdu'l-Bahá 1, English, Ana` |

Such ids are natural here: picks of `'Izzat-prayer-2` and `'Alá' 2` are refused too. `'Abdu'l-Bahá unity` and `‘Abdu’l-Bahá 1` work, and so does the program's own schedule.csv. If passages.csv also has the id without its first apostrophe, the Feast closes with that other passage, and nothing warns of it.

**2. Turkish names don't match across case.** The one passage has the theme `ışık`, and the Feast has `Işık`, which is the same word with a capital. The passage should be read, since NOTES.md says that names match "whatever their case". The program is empty, with the warning `Nothing is on the theme "Işık"`. Likewise a reader of `ingilizce` is given nothing in `İngilizce`, and a pick for `ipek` is refused when the reader is `İpek`. This is minor, since each case gave a warning or an error.

### For the owner to decide
Each was tried. All but the last two are as README.md or NOTES.md describes, but could hurt.
- **A closing's language is chosen with no regard to the time.** A 1-minute Feast in English and Persian has a 0:30 pick in English, and a closing of 0:25 in English or 2:10 chanted in Persian. It gets the chant, and runs 1:40 over. With `--keep`, a new closing's chant pushed out both kept readings, where its English would have spared them.
- **A closing that's also an early pick stops the whole run.** Hosts who have picked the prayer first until now will meet this. It's the open question in NOTES.md.
- **With `--keep`, a former closing stays as an ordinary reading.** After a change of closing, the old closing prayer opened the Feast.
- **Another gathering in heard.csv on a Feast's date cancels that Feast.** If it has no picks, the plan says `already held` with no warning, even if it has a closing. With `--keep printed/schedule.csv --out printed`, its pages and the only copy of its rows are deleted.
- **`Changed: none` doesn't mean that there's nothing to print.** It's also shown after a passage's text is replaced, when a Feast is new, and when the kept file has lost its later Feasts' rows.
- **An excerpt and its whole passage can be read at one Feast,** with no warning.
- **A file that's saved into the output folder during a run is deleted,** and the run exits with 0.
- **A reader who has left can't just be deleted from readers.csv.** If a held Feast's pick names them, the run exits with 1 until that old row is edited.
- **A passages.csv that's cut short in an unquoted last cell is accepted,** so part of a text is used as the whole. A cut in a quoted cell is refused.

### What else was tried
- 1,500 random years with themes, languages, picks and closings, through the built program, with a separate check of the schedule and the cards. Each was kept as it was, had its first Feast recorded as held, and was kept twice after a Feast and a reader changed. Nothing was wrong.
- Odd sheets: repeated and blank headings, rows of the wrong length, semicolons, bare CRs, an empty file, markup in texts, the years 0 and 9999, and the extremes of `--pace` and `--pause`.
- `--out` as a link, a file, `.`, the community's folder and one with a person's file in it; six runs at once; and `--keep` through a link and a pipe. Nothing was lost. A sheet that's a link to outside its folder is refused.
- 10,000 passages in three or four languages, with ten themes and languages to serve: 4 s for 95 Feasts, and 7 s to keep 19 Feasts of 1,440 minutes.

The pages weren't seen in a browser, as none was at hand.

## 2027-01-09, a second review, at 5dae2f2
Two more bugs: one lets a passage be read twice at a Feast, and the other is a missing warning. The code hasn't changed since the review above, so its two bugs are still open.

### Bugs
In both, feasts.csv has one Feast of 1 minute on 2027-03-21, and picks.csv and heard.csv have just their headings.

**1. One Persian text under two ids isn't refused if its editions mark it differently, and is then read twice in one program.** The Feast is in `فارسی`, readers.csv has `Ana,فارسی,any`, and passages.csv is:

    id,language,source,text,seconds
    a,فارسی,S,ای بندۀ من,20
    b,فارسی,S,ای بندهٔ من,20

The two look the same. The first writes the heh and its mark as one character (U+06C0), and the second as two (U+0647 U+0654). Both ways are common in Persian.

It should exit with 1 and say `this is the same text as the passage "a"`, since NOTES.md refuses one text under two ids, "whatever their … accents or Arabic vowel marks", and no passage may appear twice in a program (rule 3). It exits with 0, and Ana reads `a` and then `b`, with no warning. Other pairs of texts:

| `a` | `b` | What it did |
|-|-|-|
| `ای بندۀ من` (U+06C0) | `ای بنده من` (no mark) | Reads both |
| `بهٖ نور` (the vowel mark U+0656) | `به نور` (no mark) | Reads both |
| `قلۡ هو` (the sukun U+06E1) | `قلْ هو` (the sukun U+0652) | Reads both |
| `ای بندهٔ من` (U+0647 U+0654) | `ای بنده من` (no mark) | Refuses them, rightly |
| `بهِ نور` (the vowel mark U+0650) | `به نور` (no mark) | Refuses them, rightly |

**2. A reader who's left off every Feast's list gets no reading all year, and no warning.** readers.csv has `Ana,English,any` and `Ben,English,any`, there's one English passage of 45 seconds, and the Feast is in English with `Ana` in its `readers` cell. The plan should say `Ben has no reading at any Feast.`, since NOTES.md says that there's a warning if "a reader gets none all year". It says `1 program, 0 warnings.` With that cell blank, the program is the same and the warning is given. It's also missing if Ben is listed only for a held Feast at which he didn't read. This is minor, but a community that lists its readers for each Feast won't hear of a newcomer whom it forgot.

### For the owner to decide
Each was tried. None plainly breaks a rule, but each could hurt.
- **A passage with a misspelled language is shelved all year, with no warning.** With `a` in `Englsh` and `b` in `English`, two Feasts 19 days apart both got `b`. A misspelled theme does get a warning.
- **With `--keep`, a pick that a host has withdrawn stays as an ordinary reading.** The rows were the pick `a` and then `b`, with room for two. When the host picked `c` in place of `a`, the program was `c`, `a`, and it was `b` that went.
- **With `--keep`, a pick that loses its only reader can change language for nothing.** A row of 0:25 in Español became 0:55 in English, which nobody could read either, and that pushed out another reader's kept reading. NOTES.md allows this, but README.md's step 1 for keeping reads as if the language would stay.
- **A pick that nobody may read counts as its language's reading.** So no other Spanish passage was added, though one fitted and had a reader, and there's no `Nothing is read in Español`. The pick does get its own warning.
- **Rows that are pasted into heard.csv twice count as two turns each.** One repeated row changed the reader at three of the four later Feasts, with no warning.
- **Persian names that look alike may not match:** `خانۀ خدا` and `خانهٔ خدا` (as in bug 1), a half-space and a space (`هم‌بستگی` and `هم بستگی`), and Persian and Arabic digits (`۱` and `١`). Each gave a warning. Two texts that differ only in those digits, or in `ٱ` for `ا`, are both read, with none.
- **A text that a spreadsheet has turned into question marks is used as it is,** as can happen to Persian that isn't saved as UTF-8. It counts as no words, so any reader of that language may get it, and there's no warning.
- **A sign that's read aloud isn't a word.** `bread & salt & light` went to a reader whose limit is 3.

### What else was tried
- 2,000 random years through the built program, each with a file for `--keep` that no run wrote: shuffled rows, unwilling and blank readers, and names that are gone. A separate check covered the picks, the closing, the kept order, dropped rows, each Feast's warnings, `Was`, `Now`, `Changed` and the page of translations. Each year gave the same pages with its Feasts reordered and its sheets saved with semicolons, and again when its new schedule was kept. Nothing was wrong.
- `--out` through `..`, a missing folder, a dangling link and a trailing slash, and from inside the folder; a folder that holds a hidden file, a pipe or a name that isn't UTF-8; a write that fails partway; and a full standard output. Nothing was lost.
- Tabs as separators, and odd numbers and dates, which were read rightly or refused.
- Other kinds of size: 500 readers with 10,000 passages (8 s at worst), and 200,000 hearings, 5,000 picks at one Feast, 1,900 Feasts, a 20 MB text and 800 languages (under 2 s each).

The pages still haven't been seen in a browser, as none was at hand.
