# Notes

## Open questions
None.

## Rules that must always hold
1. Every passage is printed whole, exactly as we supplied it, and with its source. Names are printed as we first spelled them.
2. I'm only asked to read in a language, and at a length, that I've accepted, even for a pick or a kept reading.
3. No passage appears twice in one program, whichever marks its edition uses.
4. My picks as host are all in the program, in my order, and any closing ends it, however long they take and whatever is kept. Once the Feast is held, each pick is recorded as heard that day, or named in a warning.
5. Every other reading, new or kept, suits the Feast's theme, languages and readers, and never makes it run over.
6. Other things being equal, we hear the passage that has rested longest, and with a fifth of the time or less left, nothing heard within 180 days is newly added just to fill it. A kept reading or a closing is read however lately it was heard.
7. A kept reading changes only if the Feast can no longer have it as it was, and every change is shown. If our sheets and options are as they were, keeping a run's schedule gives the same programs and pages.
8. Writing the programs never destroys a file of ours that's there when the run starts.
9. However our dates are written, we get the same plan.
10. A name that we type as it is in its own sheet means that one, and never another.

## Other rules
### The sheets
- The calendar isn't worked out. There may be any number of Feasts, but only one on a date, of up to 1,440 minutes.
- With `--dates`, the day and the month have one or two digits, and one date doesn't mix slashes with full stops. Without it, such a date is refused even if only one order would make sense.
- A cell with nothing but spaces and invisible marks is blank.
- These are mistakes too: a file that isn't UTF-8; an unknown column; a control character other than a tab or a line break; the same pick twice at a Feast; and a pick whose Feast, passage, language or reader doesn't exist, or whose reader isn't listed for that Feast.
- A passage has the themes of all its rows. A translation is the same passage, so a program never has one passage in two languages, and hearing it in one counts for all.

### Names, texts and words
- Ids, names, languages and themes match whatever their case, spacing, invisible marks or style of apostrophe or hyphen, whether their yeh, kaf and digits are Arabic or Persian, and whether a letter with a mark, such as `ۀ`, is one character or two. A plain heh makes another name, and so does `1` for `۱`.
- Two texts are one if they have the same letters and digits, whatever their case, spacing, punctuation, accents or Arabic vowel and recitation marks. What matches in a name matches in a text. So do `ٱ` and `ا`, and `ۀ` and a plain heh, with or without its hamza. That makes `ە` (U+06D5), which is `ۀ` without its hamza, a heh too.
- In a closing, picks.csv, heard.csv and the kept file, a cell that matches none of our ids, languages or readers as it stands is read without any `'` that could be a spreadsheet's mark. So if we have only `Ali 2`, then `'Ali 2` means that reader. A name that's gone is shown without that `'`.
- Two names that schedule.csv would confuse are refused even if neither is in a program. Our languages are all those in passages.csv, readers.csv and feasts.csv.
- Where there's doubt, the word count is the higher one, so it can be a little above a word processor's. Any space (even of no width), sign or punctuation mark parts two words, except an apostrophe or a single hyphen. So `well-being` is one word, and `five--six` and `1,000` are two each.
- In Chinese, Japanese and Yi each character counts as a word. In Thai, Lao, Khmer, Burmese, Tibetan, and the Tai, Javanese, Balinese and Buginese scripts, every four do.

### Choosing passages
- A Feast with no theme may get any passage.
- The 45 days and the 180 include their last day, and a kept row counts as a hearing even if it's dropped. Ties go to the passage with the most of the Feast's translations, and then to the earlier row.
- A theme or a language with no reading yet gets the best-ranked passage that fits its share of the time left, or else the best that fits at all. If some other choice would serve more of them, the shortest such choice is taken instead.
- A passage that lacks a translation may still be used. The listeners' page says so, and there's a warning.

### Choosing readers
- A pick or a closing is read outside the Feast's languages only if the host named that language, named a reader who can't take it in the Feast's own, or chose a passage that has none of them. A named reader takes it in that other language with no warning.
- A reading goes to the willing reader with the fewest turns at that Feast, then to the language that's been heard least there, and then to the reader with the fewest turns this year. That includes their readings in heard.csv at the Feasts that feasts.csv lists, and a name there that isn't in readers.csv is ignored.
- A pick that names a willing reader counts as their turn from the start of that Feast. So does a kept row whose reader is there and willing, even one that's then dropped, unless it's a pick's and the pick's rules don't allow it. A named pick and its row are one turn.

### Keeping
- A row with no reader stays as it is only while nobody may read that pick.
- A pick that's new, or has lost its language, gets one as it would without `--keep`. So its longer translation can push out a kept reading that a shorter one would have spared.
- The row of a passage that's no longer the closing is like any other.
- Rows get the time in the file's order. A row's language, old or new, has to be one of the Feast's, and to fit.
- The file may leave out its `reader` column. A mistake in a held Feast's row still stops the run.
- If only the order differs, a Feast is `changed`, with no `Was` or `Now` lines. Those lines aren't warnings, and are in plan.txt but not in the pages or schedule.csv.

### Warnings
- There's a warning if the picks and the closing run over, over a fifth of the time is unused, a theme or a language gets no reading, or heard.csv names an unknown passage.
- The year's warnings come in this order: unknown passages; readers with no reading, in the order of readers.csv and whether or not any Feast lists them; held Feasts' picks that weren't heard, by date and then in the host's order; and unused themes. If no Feast is left to plan, no reader gets one.
- The unused themes are those in passages.csv that no Feast has, held or not: each once, as first spelled, in the order of the rows. That warning is left out if there are none, or if no Feast has any theme.

### The pages
- Each card starts a new sheet. Its passage is in 24-point type, and nothing on it is under 18. On every page, a text and its source keep their own spaces and line breaks.
- The pages' own few words, such as "Hosted by" and the months, are in English.
- Any .DS_Store, Thumbs.db or desktop.ini in the output folder is discarded with it.
