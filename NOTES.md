# Notes

## Open questions
None.

## Rules that must always hold
1. Every passage is printed whole, exactly as we supplied it, and with its source. Names are printed as we first spelled them.
2. I'm only asked to read in a language, and at a length, that I've accepted.
3. No passage appears twice in one program, whichever marks its edition uses.
4. My picks as host are all in the program, in my order, however long they take.
5. What's added suits the Feast's theme, languages and readers, and never makes it run over.
6. Other things being equal, we hear the passage that has rested longest. A kept reading or a closing is read however lately it was heard.
7. Writing the programs never destroys a file of ours that's there when the run starts.
8. With a fifth of the time or less left, nothing heard within 180 days is newly added just to fill it.
9. My pick as host is always in a program, recorded as heard that day, or named in a warning.
10. However our dates are written, we get the same plan.
11. If our sheets and options are as they were, keeping a run's schedule gives the same programs and pages.
12. A kept reading changes only if the Feast can no longer have it as it was, and every change is shown.
13. Keeping never displaces a pick or a closing, or overrides what a reader has accepted. Only picks and closings run over.
14. A Feast that has a closing ends with it.
15. Where no Feast has a closing, the plan and the pages are the same as without that column.
16. A name that we type as it is in its own sheet means that one, and never another.

## Other rules
- Dates and names come from the community. The calendar isn't worked out, and there may be any number of Feasts, but only one on a date, of up to 1,440 minutes.
- With `--dates`, the day and the month have one or two digits, and one date has either slashes or full stops, and not both. Without it, such a date is refused even if only one order would make sense.
- Ids, names, languages and themes match whatever their case, spacing, invisible marks or style of apostrophe or hyphen, whether their yeh, kaf and digits are Arabic or Persian, and whether a letter with a mark, such as `ۀ`, is one character or two. A plain heh makes another name, and so does `1` for `۱`.
- In a closing, picks.csv, heard.csv and the kept file, a cell that matches none of our ids, languages or readers as it stands is read without any `'` that could be a spreadsheet's mark. So if we have only `Ali 2`, then `'Ali 2` means that reader. A name that's gone is shown without that `'`.
- Two names that schedule.csv would confuse are refused even if neither is in a program. Our languages are all those in passages.csv, readers.csv and feasts.csv.
- A cell with nothing but spaces and invisible marks is blank.
- A passage has the themes of all its rows. A Feast with no theme may get any passage.
- A translation is the same passage, so a program never has one passage in two languages, and hearing it in one counts for all. An excerpt under its own id is another passage, and can be in one program with the whole.
- A pick that nobody may read stays, with no reader and a warning. So does one whose named reader hasn't accepted it: nobody else is put in their place.
- If a theme has too few passages, those with no theme fill the rest, and then the program is left short. One that's meant for other themes is never added.
- Each theme gets one reading even if that was heard lately. Beyond that, a rested general passage goes before one on the theme that was heard within 45 days.
- A host's pick at a later Feast counts as a hearing, so the Feasts just before it avoid that passage. Ties go to the passage with the most of the Feast's translations, and then to the earlier row.
- The 45 days and the 180 run either way from the Feast, and include their last day. They count heard.csv, the picks, the closing and the kept rows of every Feast that's still to be held (even a row that's dropped), and what was added to earlier programs. So a passage that ended one Feast can still be added to the next, while more than a fifth of that one is left.
- A theme or a language with no reading yet gets the best-ranked passage that fits its share of the time left, or else the best that fits at all. If some other choice would serve more of them, the shortest such choice is taken instead, however lately it was heard. That's only looked for if the picks, the closing and the kept readings leave at most ten to serve.
- A passage that lacks a translation may still be used. The listeners' page says so, and there's a warning.
- A pick is read outside the Feast's languages only if the host named that language, named a reader who can't take it in the Feast's own, or picked a passage that has none of them. A named reader takes it in that other language with no warning.
- A reading goes to the willing reader with the fewest turns at that Feast, then to the language that's been heard least there, and then to the reader with the fewest turns this year. That includes their readings in heard.csv at the Feasts that feasts.csv lists, and a name there that isn't in readers.csv is ignored. A pick that names a willing reader counts as their turn from the start of that Feast. So does a kept row whose reader is there and willing, unless it's a pick's and the pick's rules don't allow it. A named pick and its row are one turn.
- Where there's doubt, the word count is the higher one, so it can be a little above a word processor's. Any space (even of no width), sign or punctuation mark parts two words, except an apostrophe or a single hyphen. So `well-being` is one word, and `five--six` and `1,000` are two each.
- In Chinese, Japanese and Yi each character counts as a word. In Thai, Lao, Khmer, Burmese, Tibetan, and the Tai, Javanese, Balinese and Buginese scripts, every four do.
- There's a warning if picks run over, over a fifth of the time is unused, a theme or a language gets no reading, a reader gets none all year, or heard.csv names an unknown passage.
- A reader is said to have no reading if they have none in a program and none in heard.csv at a held Feast, whether or not any Feast lists them. These warnings are in the order of readers.csv. If no Feast is left to plan, nobody gets one.
- Any hearing on a Feast's date means that it was held. Each of its picks that heard.csv doesn't list on that date gets a warning, by date and then in the host's order. These follow the year's warnings about unknown passages and readers with no reading. A held Feast with no picks gets no warning.
- The last warning lists the themes in passages.csv that no Feast has, held or not: each once, as first spelled, in the order of the rows. It's left out if there are none, or if no Feast has any theme.
- These are refused, and nothing is written: an unknown column; a control character other than a tab or a line break; one text under two ids; the same pick twice at a Feast; and a pick whose Feast, passage, language or reader doesn't exist, or whose reader isn't listed for that Feast.
- Two texts are one if they have the same letters and digits, whatever their case, spacing, punctuation, accents or Arabic vowel and recitation marks. What matches in a name matches in a text. So do `ٱ` and `ا`, and `ۀ` and a plain heh, with or without its hamza. That makes `ە` (U+06D5), which is `ۀ` without its hamza, a heh too.
- The output folder is replaced whole, so a held Feast's pages go. It's refused if it holds a file that someone added or changed, apart from .DS_Store, Thumbs.db and desktop.ini, which are discarded. That's checked just before the new folder is written, so a file that's saved there during a run can be lost.
- Each card starts a new sheet. Its passage is in 24-point type, and nothing on it is under 18. On every page, a text and its source keep their own spaces and line breaks.
- The pages' own few words, such as "Hosted by" and the months, are in English.

### A Feast's closing
- A closing is treated as a pick that names no language or reader, and gets them straight after the picks. So it counts toward the time, the themes, the languages and the turns before anything is added, is a hearing for the other Feasts, and has a pick's warnings.
- If the host's last pick is the closing too, it's read once, as the closing, with any language or reader that the pick names.
- A closing that's also a pick with other picks after it is refused, and the message says how to mend picks.csv. The pick is never moved to the end, since that would change the host's order (rule 4).
- A held Feast's closing has to be in passages.csv, and is otherwise ignored. It's no hearing, gets no warning, and may be any of that Feast's picks.

### With `--keep FILE`
- FILE needs its headings, of which only `reader` may be left out. A blank date, passage or language, a date with no Feast, or a passage twice on one date is a mistake in its row. So is a FILE that isn't UTF-8, as with any sheet. A passage, language or reader that's gone is no mistake.
- A held Feast's rows are ignored once they've been read, so a mistake in one still stops the run. A Feast with no rows is planned afresh, and is neither marked nor listed as changed.
- A pick keeps its row's language and reader if the pick's rules allow them, or else that language if it may be read in it and someone can. A row with no reader stays as it is only while nobody may read that pick.
- A pick that's new, or has lost its language, gets one as it would without `--keep`. So its longer translation can push out a kept reading that a shorter one would have spared.
- A closing's row is kept as a pick's is, and goes last wherever it is in FILE. The row of a passage that's no longer the closing is like any other.
- Then each other row, in order, stays if it could be added with its language and reader. Then each that's left, in order, gets a reader in its own language, or else in another, or is dropped. Either language has to be one of the Feast's, and to fit. Both kinds stand in FILE's order.
- A row that's dropped still counts as its reader's turn if they're there and willing, even when it goes for its theme, its language or the time.
- New readings go after the kept ones, and before any closing. Once a fifth of the time or less is left, a Feast with rows only gets one for a theme or a language that has none.
- A Feast is `unchanged` if its passages, languages, readers and order are as in FILE. If only the order differs, it's `changed`, with no `Was` or `Now` lines. Those lines aren't warnings, and are in plan.txt but not in the pages or schedule.csv.
- FILE may be the output folder's own schedule.csv. But once that's been edited it's a file of ours, so the folder is refused.
