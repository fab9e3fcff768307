# Feast Reading Programs

Plans a year of devotional programs for a Bahá'í community's Feasts. It keeps each host's own picks, and fills the rest of the time from the community's passages, to suit the Feast's theme, languages and readers, favoring what hasn't been heard lately.

    stet build -o feast-programs              # builds it
    ./feast-programs example                  # shows the plan and its warnings
    ./feast-programs example --out printed    # also writes the pages

For each Feast, `printed` gets three pages to open in a browser and print: the program, the readers' large-print cards, and the translations side by side. It also gets the plan, in plan.txt, and every reading in schedule.csv. Each run replaces that folder whole, so don't save anything into it during a run. Once a Feast has been held, its pages go.

Times assume 120 words a minute, and 10 seconds after each reading. To change those:

    ./feast-programs example --pace 100 --pause 20

It exits with 1 for mistakes in the sheets, which it lists by row, with 2 for a bad option or a file that it can't read, and with 3 if it can't write. Warnings don't change the exit code.

## Your community's sheets
Copy example/, and edit its five files in a spreadsheet, saving each as "CSV UTF-8". The example's texts are made-up stand-ins, and not scripture.

| File | One row for each | Columns | Optional columns |
|-|-|-|-|
| passages.csv | passage in one language. Its translations share its `id` | `id`, `language`, `source`, `text` | `themes`; `seconds`, if you've timed it, as for a chant |
| readers.csv | reader. Add rows if their limit differs by language | `name`, `languages`, `max_words` (a number, or `any`) | |
| feasts.csv | Feast | `date`, `name`, `minutes`, `languages` | `host`; `themes`; `readers` (blank for everyone) |
| picks.csv | host's pick, in the order to be read | `date`, `passage` | `language`; `reader` |
| heard.csv | passage read at an earlier gathering | `date`, `passage` | `language`; `reader` |

Write dates as 2027-03-21, and separate the items of a list by semicolons. Name languages and themes as you want them printed, in the same way in every sheet. A passage with no themes is general, and suits any Feast. Any sheet may have a `notes` column, and the last two may have just their headings.

If your spreadsheet saves dates as 3/21/2027 or 21.03.27, say whether the month or the day is first:

    ./feast-programs ours --dates mdy         # 3/21/2027
    ./feast-programs ours --dates dmy         # 21.03.27

Either takes slashes or full stops, and a year of four digits, or of two for 2000 to 2099. The form 2027-03-21 is always read, even among those, and it's the one that's written.

**During the year,** a change to the sheets can change any program. Once a Feast has been held, paste its rows from schedule.csv into heard.csv, and it won't be planned again. Leave it in feasts.csv, so that its readers' turns still count. Any hearing on a Feast's date means that it was held, so record another gathering on that date, such as Naw-Rúz, under the day before. To keep the readings of a program that you've already handed out, put its rows in picks.csv, in place of that Feast's picks.

## How a program is made
1. The host's picks come first. One that nobody may read is kept, with "reader to be arranged" and a warning.
2. Each of the Feast's themes and languages gets a reading, or as many of them as there's room for, even if that takes a passage that was heard lately.
3. The rest is filled. Passages that aren't heard within 45 days go first. After that, those on the theme go before general ones, and then the one that has rested longest goes first.
4. Once a fifth of the time or less is left, only passages that aren't heard within 180 days are used to fill it. So a Feast may end a little early.

## What's proved, and what's tested
The proofs start from the community as it was read from the sheets, and end at the files that are handed over to be saved. They're about runs that finish. Reading the sheets and saving the files are only tested.

### Proved
**The pages**
- Each planned Feast has its three pages among those files. Each page has every reading, in order, with its whole text and then its source. The listeners' page also has each translation that was supplied in one of the Feast's languages.
- Those texts and sources are escaped so that an HTML parser reads them back exactly, unless one has a NUL. Refusing a NUL is only tested.
- These proofs stop at the HTML. That each file has the right name and layout, that nothing else is quoted, that the right reader's name and language stand over each text, and that the style hides nothing are only tested.

**The year**
- Each Feast on whose date nothing has been heard gets exactly one program, in order of date, and no other Feast does. That program is planned for the picks, readers, languages, themes and minutes that the Feast has.
- Each pick of any other Feast is in heard.csv on that date, or gets one of the year's warnings. That the warning names the pick and the date, and is shown, is only tested.

**Each program**
- The host's picks are all there, first and in order, in any language that the host named. A pick with a named reader never goes to anyone else.
- A pick only goes without a reader if nobody who's there, and whom the host left it open to, has accepted it in a language that it may be read in. NOTES.md says which languages those are.
- Every reader is one of that Feast's, and is never given a language that they haven't listed, or more words than their limit. Counting the words is only tested.
- No passage id appears twice. Refusing one text under two ids is only tested, and an excerpt counts as another passage.
- Each reading holds one of its passage's own texts, with that text's source.
- Whatever is added is one of the community's passages, is on the theme or general, is in one of the Feast's languages, and has a reader. If anything is added, the estimated time is within the Feast's. The estimates are only tested.
- The time is filled: no other such passage would still fit, unless a fifth of the time or less is left and that passage is heard within 180 days.
- With a fifth or less left, a passage that's heard within 180 days is only added if it's the first reading on one of the Feast's themes, or in its language. Here and above, "heard" means in heard.csv, picked for a Feast that's still to be held, or added to an earlier program.

**Rest**
- Of two passages that are both on the theme or both general, the one that has rested longer is ranked first. That the planner follows that ranking is only tested. It may leave the ranking to give a theme or a language its reading.

### Checked on every run
- The output folder is only replaced after a check has passed. It's proved that this check is made, and that it passes only if the folder is missing, or if every name in it is the folder's list of hashes, a file manager's litter, or a file that was read and found in that list. Hashing a file and refusing a subfolder are only tested. A file that's added between the check and the replacement isn't noticed.
- Each reading that the search for themes and languages chooses fits, and serves one that had none. The proof about the last fifth relies on this.
- A passage has at least one text and at most one in each language, no Feast has the same pick twice, and a language that a pick names is one of its passage's.

### Only tested
- **Reading and saving.** Drawn texts, full of awkward characters, go from passages.csv through the whole command, and are read back from the saved pages. A crash or a second run leaves the old folder or the new one.
- **The style.** The tests work out which of its rules reach each part of the pages. They check the cards' large print and page breaks, that texts keep their line breaks, and that no rule could hide or clip one. How the pages look in a real browser hasn't been checked.
- **Counting words,** on drawn texts and on Unicode's spaces, signs and punctuation marks. In a script without spaces, the count is an estimate.
- **That each theme and language gets a reading.** Drawn Feasts are compared with every other choice of passages. If the picks leave more than ten themes and languages without one, a choice that serves more can be missed.
- **Telling names and texts apart,** on drawn ones that are typed in different ways.
- **Reading dates.** The plan and the saved files are the same, whichever forms are drawn for the sheets' dates.
- **Recording a held Feast.** If it went as planned, the rest of a drawn year stays the same.
- **Which passages and readers are preferred.** Drawn years, with several languages, themes, picks and a history, have to match a plain model reading for reading.
- **The other warnings,** such as the one about themes that no Feast has, the plan as it's shown, and schedule.csv.
- **A large community.** A script plans 95 Feasts from 10,000 passages, which takes about a second, and reads the pages back with another HTML parser.
