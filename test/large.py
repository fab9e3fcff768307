#!/usr/bin/env python3
"""Plans a very large community with the built program, and reads its pages back with Python's own
HTML parser, to check the rules on what's really printed. Then keeps that schedule."""
import csv
import datetime
import html.parser
import os
import pathlib
import random
import re
import subprocess

PASSAGES, READERS, FEASTS = 10_000, 200, 95
LANGUAGES = ["English", "Español", "فارسی"]
THEMES = [f"theme {n}" for n in range(20)]
WORDS = ["light", "<b>sea</b>", "R&amp;D", '"quoted,"', "Bahá’í", "e\u0301te\u0301", "می\u200cخوانیم"]
GAPS = [" ", " ", " ", "  ", "\n", "\r\n\r\n", "\t", "--", "–", "…", "\u200b"]
WORD = re.compile(r"[\w’\u0301\u200c]+")

rng = random.Random(19)


def write_sheet(name, header, rows):
    with open(f"community/{name}.csv", "w", newline="", encoding="utf-8") as file:
        csv.writer(file).writerows([header.split(), *rows])


class Quotations(html.parser.HTMLParser):
    """Collects a page's texts and sources, in order."""

    def __init__(self, path):
        super().__init__()
        self.found, self.is_inside = [], False
        with open(path, encoding="utf-8") as file:
            self.feed(file.read())

    def handle_starttag(self, tag, attributes):
        self.is_inside = tag in ("blockquote", "cite")
        if self.is_inside:
            self.found.append("")

    def handle_endtag(self, tag):
        self.is_inside = False

    def handle_data(self, data):
        if self.is_inside:
            self.found[-1] += data


def make_text(first_word):
    rest = [rng.choice(GAPS) + rng.choice(WORDS) for _ in range(rng.randrange(5, 200))]
    return f"\n {first_word}{''.join(rest)} "


theme_of = {f"p{n}": rng.choice(THEMES + [""] * 5) for n in range(PASSAGES)}
supplied = {
    (passage, language): [make_text(passage + language), f"<Book> & {passage}, {language}"]
    for passage in theme_of
    for language in rng.sample(LANGUAGES, rng.randint(1, 3))
}
accepted = {f"r{n}": (rng.choice(LANGUAGES), rng.randrange(10, 190)) for n in range(READERS)}
dates = [str(datetime.date(2027, 3, 21) + datetime.timedelta(19 * n)) for n in range(FEASTS)]
feasts = {date: (rng.choice(THEMES), rng.randint(5, 30)) for date in dates}
feasts[dates[0]] = ("", 1440)  # This is the longest that's allowed.
picks = {date: rng.sample(list(theme_of), rng.randrange(8)) for date in dates}
prayers = [passage for passage in theme_of if not any(passage in ids for ids in picks.values())][:5]
closings = {date: rng.choice(prayers) for date in dates[::2]}

os.mkdir("community")
write_sheet(
    "passages",
    "id language themes text source",
    [[*key, theme_of[key[0]], *quotation] for key, quotation in supplied.items()],
)
write_sheet("readers", "name languages max_words", [[name, *row] for name, row in accepted.items()])
write_sheet(
    "feasts",
    "date name themes minutes languages closing",
    [[date, "Feast", *row, ";".join(LANGUAGES), closings.get(date)] for date, row in feasts.items()],
)
write_sheet("picks", "date passage", [[date, pick] for date in dates for pick in picks[date]])
write_sheet("heard", "date passage", [["2026-03-21", passage] for passage in list(theme_of)[::2]])

command = [os.environ["PROGRAM"], "community", "--out", "printed"]
subprocess.run(command, check=True, stdout=subprocess.DEVNULL)

with open("printed/schedule.csv", newline="", encoding="utf-8-sig") as file:
    schedule = list(csv.DictReader(file))

for date, (theme, minutes) in feasts.items():
    rows = [row for row in schedule if row["date"] == date]
    ids = [row["passage"] for row in rows]
    added = rows[len(picks[date]):]
    if date in closings:
        assert added.pop()["passage"] == closings[date], date
    assert ids[: len(picks[date])] == picks[date], date
    assert len(set(ids)) == len(ids), date
    assert all(row["reader"] for row in added), date
    assert not theme or all(theme_of[row["passage"]] in (theme, "") for row in added), date

    read_aloud, parallel, seconds = [], [], 0
    for row in rows:
        quotation = supplied[row["passage"], row["language"]]
        words = len(WORD.findall(quotation[0]))
        seconds += (words + 1) // 2 + 10
        if row["reader"]:
            language, limit = accepted[row["reader"]]
            assert row["language"] == language and words <= limit, row
        read_aloud += quotation
        for language in LANGUAGES:
            parallel += supplied.get((row["passage"], language), [])

    assert seconds > minutes * 60 - 30, date
    assert seconds <= minutes * 60 or not added, date
    assert Quotations(f"printed/{date}-program.html").found == read_aloud, date
    assert Quotations(f"printed/{date}-cards.html").found == read_aloud, date
    assert Quotations(f"printed/{date}-translations.html").found == parallel, date


def written():
    files = pathlib.Path("printed").glob("*.*")
    return {file.name: file.read_bytes() for file in files if file.suffix in (".html", ".csv")}


def keep():
    """Keeps the last run's schedule, and returns the lines of the plan."""
    plan = subprocess.check_output([*command, "--keep", "printed/schedule.csv"])
    return plan.decode().splitlines()


before = written()
assert keep()[-1] == "Changed: none."
assert written() == before

# A reader leaves. Only the Feasts where they read change, and the plan lists just those.
leaver = next(row["reader"] for row in schedule if row["reader"])
del accepted[leaver]
write_sheet("readers", "name languages max_words", [[name, *row] for name, row in accepted.items()])
affected = sorted({row["date"] for row in schedule if row["reader"] == leaver})
assert keep()[-1] == f"Changed: {', '.join(affected)}."
differing = [name for name, page in written().items() if page != before[name]]
assert sorted({name[:10] for name in differing if name != "schedule.csv"}) == affected
