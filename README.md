# Feast Reading Programs

This command plans a year of devotional programs for a Bahá'í community's Feasts. You give it your passages, readers and dates in five spreadsheets. It keeps each host's own picks, and fills the rest of the time to suit the Feast's theme, languages and readers, favoring what hasn't been heard lately. Then it writes the programs, large-print cards for the readers, and translations for the listeners.

## Try it
Build the command, and plan the year in example/, whose texts are made-up stand-ins and not scripture.

    stet build -o feast-programs
    ./feast-programs example --out printed

It prints the plan, which starts like this. Each reading has its passage, its time, its language and its reader.

    2027-03-21  Feast of Bahá  2:00 of 2:00
      1.  first-rain  0:19  English  Nura    host's pick
      2.  bread       0:20  Español  Ana
      3.  almond      0:21  English  Ben
      4.  dawn        0:20  Español  Carmen
      5.  threshold   0:22  English  Parviz
      6.  seed        0:18  Español  Ana

    2027-04-09  Feast of Jalál  1:49 of 2:00
      1.  orchard    0:45  English  Ben   host's pick
      2.  one-table  0:24  Español  Ana
      3.  bridge     0:20  English  Nura
      4.  thanks     0:20  Español  Ana

Further down, a line that starts with `!` is a warning, which you should look at before you hand anything out.

For each Feast, the folder `printed` gets three pages to open in a browser and print: the program, the readers' cards, and the translations side by side. It also gets the plan, in plan.txt, and every reading, in schedule.csv. Leave out `--out` to see the plan without writing anything.

Each run replaces that folder whole, and refuses to if you've added or edited a file there. Don't save anything into it during a run, since that file could be lost.

## Your community's sheets
Copy example/ to a folder of your own, such as `ours`. Edit its five files in a spreadsheet, and save each as "CSV UTF-8".

| File | One row for each | Columns | Optional columns |
|-|-|-|-|
| passages.csv | passage in one language. Its translations share its `id` | `id`, `language`, `source`, `text` | `themes`; `seconds`, if you've timed it, as for a chant |
| readers.csv | reader. Add rows if their limit differs by language | `name`, `languages`, `max_words` (a number, or `any`) | |
| feasts.csv | Feast | `date`, `name`, `minutes`, `languages` | `host`; `themes`; `readers` (blank for everyone); `closing` |
| picks.csv | host's pick, in the order to be read | `date`, `passage` | `language`; `reader` |
| heard.csv | passage read at an earlier gathering | `date`, `passage` | `language`; `reader` |

Write dates as 2027-03-21, and separate the items of a list by semicolons. Name languages and themes as you want them printed, in the same way in every sheet. A passage with no themes is general, and suits any Feast. Any sheet may have a `notes` column, and the last two may have just their headings.

Times assume 120 words a minute, and 10 seconds after each reading. You can change both.

    ./feast-programs ours --pace 100 --pause 20

If your spreadsheet saves dates as 3/21/2027, add `--dates mdy`, and if it saves them as 21.03.27, add `--dates dmy`. Either takes slashes or full stops, and a year of four digits, or of two for 2000 to 2099. The form 2027-03-21 is always read, even among those, and it's the one that's written.

If the sheets have mistakes, the command lists them, writes nothing and exits with 1. Most come with their file and row. Some have no row, such as a missing column, a closing that's also an earlier pick, or two names that schedule.csv would confuse. It exits with 2 for a bad option or a file that it can't read, and with 3 if it can't write. Warnings don't change the exit code.

### A closing prayer
To end a Feast with a set prayer, put that passage's id in its `closing` cell, and otherwise leave the cell blank. It's then the last reading, whatever its themes and however lately it was heard, and any number of Feasts may have the same one. The plan marks it `closing`, and the pages and schedule.csv just have it last.

A closing needs no row in picks.csv. To name its language or its reader, add one as that Feast's last pick, and it's still read only once. If other picks come after that row, it's a mistake, since the Feast couldn't both keep the host's order and end with its closing.

## During the year
Once a Feast has been held, paste its rows from schedule.csv into heard.csv. It won't be planned again, and its pages go at the next run. Leave it in feasts.csv, so that its readers' turns still count. Any hearing on a Feast's date means that it was held, so record another gathering on that date, such as Naw-Rúz, under the day before.

A change to the sheets can change any program, unless you use `--keep FILE`. That keeps the programs in an earlier schedule.csv as far as it can, and says which to print again. Say that `ours` is a copy of the example.

1. Plan the year, print the pages and hand out the cards.

       ./feast-programs ours --out printed

2. The first Feast is held. Paste its rows from printed/schedule.csv into heard.csv.
3. Ben can't come on 9 April, and Carmen can. In feasts.csv, change that Feast's readers to `Ana; Carmen; Nura`.
4. Plan again, with the same options as before, and keep the last schedule. Leave out `--out` if you want to look first.

       ./feast-programs ours --keep printed/schedule.csv --out printed

5. Read what has changed. Here the host's pick is too long for Carmen, so Ana reads it in Spanish.

       2027-04-09  Feast of Jalál  1:43 of 2:00  changed
         1.  orchard    0:39  Español  Ana   host's pick
         2.  one-table  0:24  Español  Ana
         3.  bridge     0:20  English  Nura
         4.  thanks     0:20  Español  Ana
         Was: orchard, English, Ben
         Now: orchard, Español, Ana

       2027-04-28  Feast of Jamál  1:56 of 2:00  unchanged
       …
       Changed: 2027-04-09.

6. Print the pages again for each date in that last line, including all of its cards, since each says whom its reader follows. Do that before the next run, which compares with the new schedule and won't list them again.

`unchanged` means the same passages, languages and readers, in the same order. It doesn't compare texts, so if you've corrected a text or a source, or changed a Feast's name, host or translations, print the pages that show it again too.

To plan a Feast afresh, delete its rows from a copy of the file, and keep that copy. Leave the headings in, and save it outside `printed`. A Feast with no rows isn't marked, or listed under `Changed`, so print its pages too.

## How a program is made
1. The host's picks come first. One that nobody may read is kept, with "reader to be arranged" and a warning. The closing gets its language and reader next, in the same way. It's read last, but counts toward the time, themes and languages from here on, and is kept even if it runs over.
2. Each of the Feast's themes and languages gets a reading, or as many of them as there's room for, even if that takes a passage that was heard lately. If more than ten have none at this point, a choice that serves more of them can be missed.
3. The rest is filled. Passages that aren't heard within 45 days go first. After that, those on the theme go before general ones, and then the one that has rested longest goes first.
4. Once a fifth of the time or less is left, only passages that aren't heard within 180 days are used to fill it. So a Feast may end a little early.

Those days count before or after the Feast. They cover heard.csv, the earlier programs, and the picks, closings and kept rows of the Feasts that are still to be held.

With `--keep`, a Feast that has rows is made in this way instead.
1. The host's picks come first. Each keeps its row's language and reader if it may, or else the language. So does the closing, which is still read last.
2. Each other row stays as it is, however lately it was heard, if it suits the Feast, its reader is there and willing, and it fits.
3. Each row that's left gets a reader, in the same language if possible, or else is dropped. The kept readings stay in the file's order.
4. New readings go after those, and before any closing: one for each theme and language that has none, and then others while more than a fifth of the time is left.

## Less common matters
- Saving in another format can turn a text into `?? ???? ??`, so a text that has a `?` but no letter of any script is a mistake. A text that's only partly damaged, and still has a letter, isn't noticed.
- One text under two ids is a mistake, but an excerpt counts as another passage, and can be read beside the whole.
- In a script without spaces, the count of words is an estimate.
- A closing that isn't in passages.csv is a mistake, but apart from that a held Feast's closing is ignored.
- In the file for `--keep`, only the reader may be blank, and `--dates` applies. A date with no Feast, or a passage twice on one date, is a mistake. A passage, language or reader that's gone from your sheets is no mistake, and a held Feast's rows are ignored.
- A sheet can't say whose capital `I` is, so `i`, `ı`, `I` and `İ` count as one letter. Names that differ only in those, such as `Sıla` and `Sila`, are one name.
- Type an id, a language or a reader as it is in its own sheet, even if it starts with an apostrophe, or paste it from schedule.csv. That file adds a `'` to a name such as `=x`, so that a spreadsheet won't run it as a formula, and a second one to a name such as `'Ali 2`. So two ids, two languages or two readers are a mistake if it would write one so that it matches the other, as with `=x` and `'=x`.

## What's proved, and what's only tested
The proofs cover planning the programs and putting their texts into the pages, in any run that finishes.

### Proved
- **Each Feast is planned once.** Every Feast that isn't held gets one program, in order of date, for its own picks, closing, readers, languages, themes and minutes. A held Feast gets none.
- **The host's choices stand.** The picks come first and in order, and a closing comes last. Each is in any language that the host named, and never goes to anyone but a reader whom they named. It only goes without a reader if nobody who may be asked has accepted it in a language that it may be read in (NOTES.md says which).
- **Readers get what they've accepted.** Each is one of that Feast's, and never gets a language that they haven't listed, or more words than their limit.
- **What's added fits.** It's one of your passages, on the theme or general, in one of the Feast's languages, and has a reader. Only picks and the closing can make the estimated time run over. No passage id appears twice.
- **The time is filled.** A program is only more than a fifth short if no other such passage would fit. Without kept rows, the last fifth is filled as far as it can be with passages that aren't heard within 180 days. Any other new passage is only added there to give a theme or a language its first reading.
- **Rest decides the ranking.** Of two passages that are both on the theme or both general, the one that has rested longer is ranked first.
- **Keeping breaks none of that.** A pick or a closing keeps its row's language and reader whenever its rules allow both. Any other row stays as it is if it suits the Feast and its reader is there and willing, unless the picks, the closing and the rows that do stay leave too little time. A Feast with rows counts as unchanged exactly when it matches them, and otherwise each row and reading with no match is listed.
- **Texts are printed whole.** Each program has its three pages, and each page has every reading in order, with one of its passage's own texts and then its source. The page of translations has each one that you supplied in the Feast's languages. They all read back from the HTML exactly, apart from the control character NUL.
- **Nothing is left out silently.** Each pick of a held Feast, though not its closing, is in heard.csv on that date or gets a warning. While a Feast is left to plan, each reader has a reading in a program or at a held Feast, or gets a warning.

### Checked on every run
- The output folder is only replaced after a check against the hidden list of hashes that the last run left there. It's proved that the check is made, and only passes if each file matches that list, apart from .DS_Store, Thumbs.db and desktop.ini.
- Each reading that the search for themes and languages chooses fits, and serves one that had none. The proof about the last fifth relies on this.
- A passage has at least one text and at most one in each language, no passage is twice among a Feast's picks and closing, and a language that a pick names is one of its passage's.

### Only tested
- **Reading the sheets** and the file for `--keep` is only tested. That includes dates, matching names, a closing that's also a pick, and refusing NUL, a lost text or one text under two ids.
- **Counting words** and estimating times are only tested.
- **Which passages and readers are chosen** is compared with a plain model. That includes giving each theme and language a reading, and following the ranking, which the planner may leave in order to do so.
- **The rest of keeping** is compared with that model too: a pick's language when its reader changes, which row gets the time first, the rows' order, and what becomes of one that can't stay. It's also tested that the year stays the same if you keep it unchanged, or record a Feast that went as planned.
- **Writing the plan** and schedule.csv is only tested. That includes the marks, the order of the warnings, that they name nobody wrongly, and the other warnings.
- **The rest of the pages** is only tested: their names and layout, the reader and language over each text, that nothing else is quoted, and that the style has large print and hides nothing. How they look in a real browser hasn't been checked.
- **Saving** is only tested, including hashing a file, refusing a subfolder, and that a crash or a second run leaves the old folder or the new one.

One test plans 95 Feasts from 10,000 passages, which takes about a second, and reads the pages back with another HTML parser. To run the proofs and all the tests, use `stet prove --thorough` and `stet test --thorough --scripts`.
