# Feast Reading Programs

Plans a year of devotional programs for a Bahá'í community's Feasts. It keeps each host's own picks, and fills the rest of the time from the community's passages, to suit the Feast's theme, languages and readers, favoring what hasn't been heard lately.

    stet build -o feast-programs              # builds it
    ./feast-programs example                  # shows the plan and its warnings
    ./feast-programs example --out printed    # also writes the pages

For each Feast, `printed` gets three pages to open in a browser and print: the program, the readers' large-print cards, and the translations side by side. It also gets the plan, in plan.txt, and every reading in schedule.csv. Each run replaces that folder whole, so don't save anything into it during a run. Once a Feast has been held, its pages go.

Times assume 120 words a minute, and 10 seconds after each reading. To change those:

    ./feast-programs example --pace 100 --pause 20

It exits with 1 for mistakes in the sheets, which it lists by row, with 2 for a bad option or a file that it can't read, and with 3 if it can't write. Warnings don't change the exit code.

## Your community's sheets
Copy example/, and edit its five files in a spreadsheet, saving each as "CSV UTF-8". The example's texts are made-up stand-ins, and not scripture.

Another format can turn a text into `?? ???? ??`, so a text that has a `?` but no letter of any script is a mistake in its row. A text that's only partly damaged, and still has a letter, isn't noticed.

| File | One row for each | Columns | Optional columns |
|-|-|-|-|
| passages.csv | passage in one language. Its translations share its `id` | `id`, `language`, `source`, `text` | `themes`; `seconds`, if you've timed it, as for a chant |
| readers.csv | reader. Add rows if their limit differs by language | `name`, `languages`, `max_words` (a number, or `any`) | |
| feasts.csv | Feast | `date`, `name`, `minutes`, `languages` | `host`; `themes`; `readers` (blank for everyone); `closing` |
| picks.csv | host's pick, in the order to be read | `date`, `passage` | `language`; `reader` |
| heard.csv | passage read at an earlier gathering | `date`, `passage` | `language`; `reader` |

Write dates as 2027-03-21, and separate the items of a list by semicolons. Name languages and themes as you want them printed, in the same way in every sheet. A sheet can't say whose capital `I` is, so `i`, `ı`, `I` and `İ` count as one letter, and names that differ only in those, such as `Sıla` and `Sila`, are one name. A passage with no themes is general, and suits any Feast. Any sheet may have a `notes` column, and the last two may have just their headings.

Type an id, a language or a reader as it is in its own sheet, even if it starts with an apostrophe, or paste it from schedule.csv. That file adds a `'` to a name such as `=x`, so that a spreadsheet won't run it as a formula, and a second one to a name such as `'Ali 2`. So you can't have two ids, two languages or two readers if it would write one so that it matches the other, as with `=x` and `'=x`. The run names both, and exits with 1.

**To end a Feast with a set prayer,** put that passage's id in its `closing` cell, and otherwise leave the cell blank. It's then the last reading, whatever its themes and however lately it was heard, and any number of Feasts may have the same one. The plan marks it `closing`, and the pages and schedule.csv just have it last. An id that isn't in passages.csv is a mistake, but apart from that a held Feast's closing is ignored.

A closing needs no row in picks.csv. To name its language or its reader, add one as that Feast's last pick, and it's still read only once. If other picks come after that row, it's a mistake, since the Feast couldn't both keep the host's order and end with its closing.

If your spreadsheet saves dates as 3/21/2027 or 21.03.27, say whether the month or the day is first:

    ./feast-programs ours --dates mdy         # 3/21/2027
    ./feast-programs ours --dates dmy         # 21.03.27

Either takes slashes or full stops, and a year of four digits, or of two for 2000 to 2099. The form 2027-03-21 is always read, even among those, and it's the one that's written.

**During the year,** a change to the sheets can change any program, unless you use `--keep`. Once a Feast has been held, paste its rows from schedule.csv into heard.csv, and it won't be planned again. Leave it in feasts.csv, so that its readers' turns still count. Any hearing on a Feast's date means that it was held, so record another gathering on that date, such as Naw-Rúz, under the day before.

## A change in mid-year
`--keep FILE` keeps the programs in an earlier schedule.csv as far as it can, and says which to print again. Say that `ours` is a copy of the example.

1. Plan the year, print the pages and hand out the cards.

       ./feast-programs ours --out printed

2. The first Feast is held. Paste its rows from printed/schedule.csv into heard.csv.
3. Ben can't come on 9 April, and Carmen can. In feasts.csv, change that Feast's readers to `Ana; Carmen; Nura`.
4. Plan again, with the same options as before, and keep the last schedule. Leave out `--out` if you want to look first.

       ./feast-programs ours --keep printed/schedule.csv --out printed

5. Read what has changed. Here the host's pick is too long for Carmen, so Ana reads it in Spanish.

       2027-04-09  Feast of Jalál  1:43 of 2:00  changed
         1.  orchard    0:39  Español  Ana   host's pick
         2.  one-table  0:24  Español  Ana
         3.  bridge     0:20  English  Nura
         4.  thanks     0:20  Español  Ana
         Was: orchard, English, Ben
         Now: orchard, Español, Ana

       2027-04-28  Feast of Jamál  1:56 of 2:00  unchanged
       …
       Changed: 2027-04-09.

6. Print the pages again for each date in that last line, including all of its cards, since each says whom its reader follows. Do that before the next run, which compares with the new schedule and won't list them again.

`unchanged` means the same passages, languages and readers, in the same order. It doesn't compare texts, so if you've corrected a text or a source, or changed a Feast's name, host or translations, print the pages that show it again too.

To plan a Feast afresh, delete its rows from a copy of the file, and keep that copy. Leave the headings in, and save it outside `printed`, which isn't replaced once it holds a file that you've added or edited. A Feast with no rows isn't marked, or listed under `Changed`, so print its pages too.

In the file, only the reader may be blank, and `--dates` applies. A date with no Feast, or a passage twice on one date, is a mistake in its row. A passage, language or reader that's gone from your sheets is no mistake, and a held Feast's rows are ignored.

## How a program is made
1. The host's picks come first. One that nobody may read is kept, with "reader to be arranged" and a warning. The closing gets its language and reader next, in the same way. It's read last, but counts toward the time, themes and languages from here on, and is kept even if it runs over.
2. Each of the Feast's themes and languages gets a reading, or as many of them as there's room for, even if that takes a passage that was heard lately.
3. The rest is filled. Passages that aren't heard within 45 days go first. After that, those on the theme go before general ones, and then the one that has rested longest goes first.
4. Once a fifth of the time or less is left, only passages that aren't heard within 180 days are used to fill it. So a Feast may end a little early.

With `--keep`, a Feast that has rows is made like this:
1. The host's picks come first. Each keeps its row's language and reader if it may, or else the language. So does the closing, which is still read last.
2. Each other row stays as it is, however lately it was heard, if it suits the Feast, its reader is there and willing, and it fits.
3. Each row that's left gets a reader, in the same language if possible, or else is dropped. The kept readings stay in the file's order.
4. New readings go after those, and before any closing: one for each theme and language that has none, and then others while more than a fifth of the time is left.

## What's proved, and what's tested
The proofs cover planning the programs and putting their texts into the pages, in any run that finishes. They don't cover these three jobs, which are only tested:
- reading the sheets and the file for `--keep`, which includes matching their ids and names
- writing the plan, with its marks and warnings, and schedule.csv
- saving the files.

### Proved
**The pages**
- Each planned Feast has its three pages. Each page has every reading, in order, with its whole text and then its source. The page of translations also has each translation that was supplied in one of the Feast's languages.
- Those texts and sources read back from the HTML exactly as supplied, even with signs such as `<` and `&`. The exception is the control character NUL, and refusing that is only tested.
- These proofs stop at the HTML. That each file has the right name and layout, that nothing else is quoted, that the right reader's name and language stand over each text, and that the style hides nothing are only tested.

**The year**
- A Feast counts as held if heard.csv has any row on its date, and then gets no program. Every other Feast gets exactly one, in order of date, planned for its own picks, closing, readers, languages, themes and minutes.
- Each pick of a held Feast is in heard.csv on that date, or gets a warning. That doesn't go for its closing.
- While a Feast is left to plan, everyone in readers.csv has a reading in a program, or one in heard.csv at a held Feast, or gets a warning. The order of those warnings, and that the plan names nobody else in them, are only tested.

**Each program**
- The host's picks are all there, first and in order, except that a last pick that's also the closing is read at the end. Each is in any language that the host named, and one with a named reader never goes to anyone else.
- A Feast that has a closing ends with it. What's proved here about a pick's language, reader and kept row holds for a closing too. What happens when the closing is also in picks.csv is only tested.
- A pick only goes without a reader if nobody at the Feast has accepted its length in a language that it may be read in (NOTES.md says which). If the host named a reader, only that reader counts.
- Every reader is one of that Feast's, and is never given a language that they haven't listed, or more words than their limit. Counting the words is only tested.
- No passage id appears twice. Refusing one text under two ids is only tested, and an excerpt counts as another passage.
- Each reading holds one of its passage's own texts, with that text's source.
- Whatever is added between the picks and the closing is one of the community's passages, is on the theme or general, is in one of the Feast's languages, and has a reader. If anything is added, the estimated time, with the closing, is within the Feast's. The estimates are only tested.
- A program is only more than a fifth short if no other such passage would fit.
- Once a fifth of the time or less is left, that last fifth is filled as far as it can be with passages that aren't heard within 180 days, before or after. One that is heard that near is only added there to give a theme or a language its first reading, counting the closing. "Heard" covers heard.csv, the earlier programs, and the picks, closings and kept rows of the Feasts that are still to be held.

**Keeping**
- Apart from the rule about the last fifth, all of the above holds for a Feast with kept rows. So keeping never displaces a pick or the closing, or overrides what a reader has accepted, and only picks and the closing run over.
- Once such a Feast has a fifth of its time or less left, a new passage is only added to give a theme or a language its first reading.
- A pick keeps its row's language and reader whenever the rules for that pick allow both. Keeping the language when the reader has to change is only tested.
- Any other row stays as it is if its passage and language suit the Feast and its reader is there and willing, unless it's too long for the time that's left by the picks, the closing and the rows that do stay. That an earlier row gets the time before a later one, their order in the program, and what becomes of a row that can't stay are only tested.
- A Feast with rows counts as unchanged exactly when it has their passages, languages and readers, in their order. Otherwise each row and each reading that has no match is listed. Texts and sources aren't compared.

**Rest**
- Of two passages that are both on the theme or both general, the one that has rested longer is ranked first. Rest is counted to the nearest hearing, which may be at a later Feast.
- That passages are chosen in that order is only tested. The planner may leave the order to give a theme or a language its reading.

### Checked on every run
- The output folder is only replaced after a check that it holds nothing of yours. Each run leaves a hidden list there of the files that it wrote, with their hashes. It's proved that the check is made, and that it only passes if every other file matches that list, apart from .DS_Store, Thumbs.db and desktop.ini. Hashing a file and refusing a subfolder are only tested. A file that's added between the check and the replacement isn't noticed.
- When the planner searches for readings to serve more themes and languages, each one that it chooses fits, and serves one that had none. The rules about the last fifth rely on this.
- A passage has at least one text and at most one in each language, no passage is twice among a Feast's picks and closing (a last pick that's the closing counts once), and a language that a pick names is one of its passage's.

### Only tested
- **Reading and saving.** Drawn texts, full of awkward characters, go from passages.csv through the whole command, and are read back from the saved pages. A crash or a second run leaves the old folder or the new one.
- **The style.** The tests work out which of its rules reach each part of the pages. They check the cards' large print and page breaks, that texts keep their line breaks, and that no rule could hide or clip one. How the pages look in a real browser hasn't been checked.
- **Counting words,** on drawn texts and on Unicode's spaces, signs and punctuation marks. In a script without spaces, the count is an estimate.
- **That each theme and language gets a reading.** Drawn Feasts are compared with every other choice of passages. If the picks, the closing and the kept readings leave more than ten themes and languages without one, a choice that serves more can be missed.
- **Telling names and texts apart,** on drawn ones that are typed in different ways, on every letter in either case, and on Arabic's marks and digits.
- **Finding a name that has apostrophes or a formula's signs.** Pairs of such ids, languages and readers are typed into every sheet, and pasted from schedule.csv. Each has to mean itself, unless that file would confuse the two and they're refused.
- **Refusing a text that was lost in saving,** on drawn texts in ten scripts.
- **Reading dates.** The plan and the saved files are the same, whichever forms are drawn for the sheets' dates.
- **Recording a held Feast.** If it went as planned, the rest of a drawn year stays the same.
- **Keeping a schedule when nothing has changed.** Drawn years get the same programs, and names full of awkward characters go through schedule.csv and give the same pages.
- **Which passages and readers are preferred.** Drawn years, with several languages, themes, picks, closings, kept rows and a history, have to match a plain model reading for reading.
- **That a blank `closing` column changes nothing** in the plan or the files.
- **The plan, schedule.csv and the other warnings,** such as the one about themes that no Feast has.
- **A large community.** A script plans 95 Feasts, half of them with a closing, from 10,000 passages, which takes about a second, and reads the pages back with another HTML parser. It then keeps that schedule, with and without one of its readers.
