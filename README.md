# Feast Reading Programs

Plans a year of devotional programs for a Bahá'í community's Feasts. It keeps each host's own picks, and fills the rest of the time from the community's passages, to suit the Feast's theme, languages and readers, favoring what hasn't been heard lately.

    stet build -o feast-programs              # builds it
    ./feast-programs example                  # shows the plan and its warnings
    ./feast-programs example --out printed    # also writes the pages

For each Feast, `printed` gets three pages to open in a browser and print: the program, the readers' large-print cards, and the translations side by side. It also gets the plan, in plan.txt, and every reading in schedule.csv.

Times assume 120 words a minute, and 10 seconds after each reading. To change those:

    ./feast-programs example --pace 100 --pause 20

It exits with 1 for mistakes in the sheets, which it lists by row, with 2 for a bad option or a file that it can't read, and with 3 if it can't write. Warnings don't change the exit code.

## Your community's sheets
Copy example/, and edit its five files in a spreadsheet, saving each as "CSV UTF-8". The example's texts are made-up stand-ins, and not scripture.

| File | One row for each | Columns | Optional columns |
|-|-|-|-|
| passages.csv | passage in one language. Its translations share its `id` | `id`, `language`, `source`, `text` | `themes`; `seconds`, if you've timed it, as for a chant |
| readers.csv | reader. Add rows if their limit differs by language | `name`, `languages`, `max_words` (a number, or `any`) | |
| feasts.csv | Feast | `date`, `name`, `minutes`, `languages` | `host`; `themes`; `readers` (blank for everyone) |
| picks.csv | host's pick, in the order to be read | `date`, `passage` | `language`; `reader` |
| heard.csv | passage read at an earlier gathering | `date`, `passage` | |

Write dates as 2027-03-21, and separate the items of a list by semicolons. Name languages and themes as you want them printed, in the same way in every sheet. A passage with no themes is general, and suits any Feast. Any sheet may have a `notes` column, and the last two may have just their headings.

**During the year,** a change to the sheets can change any program. Once a Feast has been held, paste its rows from schedule.csv into heard.csv, and it won't be planned again. To keep the readings of a program that you've already handed out, put its rows in picks.csv, in place of that Feast's picks.

## How a program is made
1. The host's picks come first. One that nobody may read is kept, with "reader to be arranged" and a warning.
2. Each of the Feast's themes and languages gets a reading, if one fits.
3. The rest is filled until nothing more fits. Passages that aren't heard within 45 days go first. After that, those on the theme go before general ones, and then the one that has rested longest goes first.

## What's proved, and what's tested
Proved, for every program that's planned:
- A reader is never given a language that they haven't listed, or more words than their limit. Counting the words is only tested.
- No passage id appears twice. Refusing one text under two ids is only tested.
- The host's picks are all there, first and in order, in any language that the host named. A pick with a named reader never goes to anyone else.
- If anything is added, the estimated time is within the Feast's. Whatever is added is on the theme or general, is in one of the Feast's languages, and has one of its readers.
- Each reading holds one of its passage's own texts, with that text's source.

It's also proved that the output folder is only replaced after a check has passed, on every run, that it holds nothing of yours. The check itself is tested.

Only tested: reading the sheets, that each Feast gets its program, that the time is filled, which passages and readers are preferred, the time estimates, the warnings, that the pages show each text and source exactly, and that a crash leaves the old folder or the new one. A script plans 95 Feasts from 10,000 passages, which takes about a second, and reads the pages back with another HTML parser. How the pages look in a browser hasn't been checked.
