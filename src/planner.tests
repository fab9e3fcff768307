import random
import ./changes
import ./communities { Hearing }
import ./feasts { Pick }
import ./model { Entry, could_fill, length_of, readable_versions, set_readings, would_read }
import ./passages { Version }
import ./programs { Reading }
import ./samples { day, feast, passage, reader, row }
import ./sketches {
  Day, FeastSketch, KeptYear, Language, PassageSketch, PickSketch, ReaderSketch, Small, Words,
  crowded_community, feast_seconds, last_fifth, sketched_community, sketched_history,
}

// Returns each program as its passages and their languages.
fn outline(
  take passages: List<Frozen<Passage>>,
  take feasts: List<Feast>,
  take heard: List<Hearing> = [],
) -> Text {
  year = plan_year(Community { passages, feasts, heard })
  year.map(program => program.readings.map(reading => label(reading)).join(" ")).join(" / ")
}

fn label(reading: Reading) -> Text { "{reading.passage.id}:{reading.version.language}" }

fn half_minutes(ids: [Str]) -> List<Frozen<Passage>> { ids.map(id => passage(id, [("en", 30)])) }

fn on_day(number: Int, take picks: List<Pick> = []) -> Feast {
  Feast { ..feast(picks), date: day(number) }
}

test "the year goes through the passages before it repeats one, whatever order the Feasts are in" {
  expect outline(half_minutes(["a", "b", "c", "d", "e"]), [on_day(38), on_day(0), on_day(19)])
    == "a:en b:en / c:en d:en / e:en a:en"
}

test "picks come first, and an earlier Feast leaves them alone" {
  library = half_minutes(["a", "b", "c", "d"])
  expect outline(library, [on_day(0), on_day(19, [Pick { passage: library[0] }])])
    == "b:en c:en / a:en d:en"
}

test "picks that run over are all kept, and nothing is added" {
  library = half_minutes(["a", "b", "c", "d"])
  picks = [3, 0, 2].map(at => Pick { passage: library[at] })
  expect outline(library, [feast(picks)]) == "d:en a:en c:en"
}

fn ending_with(gathering: Feast, last: Frozen<Passage>) -> Feast {
  Feast { ..gathering, closing: Pick { passage: last } }
}

test "a closing is read last and only once, and takes its time before anything is added" {
  library = ["a", "b", "c", "d"].map(id => passage(id, [("en", 20)]))
  expect outline(library, [ending_with(feast(), library[0])]) == "b:en c:en a:en"
  expect outline(library, [ending_with(feast([Pick { passage: library[3] }]), library[0])])
    == "d:en b:en a:en"
}

test "a closing that runs over is kept, alone or with the picks, and nothing is added" {
  library = [passage("long", [("en", 61)])] + half_minutes(["a", "b", "c", "d"])
  picks = [2, 1].map(at => Pick { passage: library[at] })
  expect outline(library, [ending_with(feast(), library[0])]) == "long:en"
  expect outline(library, [ending_with(feast(picks), library[3])]) == "b:en a:en c:en"
}

test "a closing may be for other themes or languages, and may end every Feast" {
  library = half_minutes(["a", "b"]) + [passage("sad", [("es", 30)], ["grief"])]
  feasts =
    [0, 19].map(number => Feast { ..ending_with(on_day(number), library[2]), themes: ["joy"] })
  expect outline(library, feasts) == "a:en sad:es / b:en sad:es"
}

test "a closing is its theme's reading, so no other that was heard lately is needed" {
  library = ["a", "b"].map(id => passage(id, [("en", 30)], ["joy"])) + half_minutes(["c"])
  gathering = Feast { ..ending_with(feast(), library[0]), themes: ["joy"] }
  expect outline(library, [gathering], [Hearing { date: day(-1), id: "b" }]) == "c:en a:en"
}

test "a closing counts toward the last fifth" {
  (seconds, expected) = each((48, "a:en"), (47, "b:en a:en"))
  library = [passage("a", [("en", seconds)]), passage("b", [("en", 1)])]
  expect outline(library, [ending_with(feast(), library[0])], [Hearing { date: day(-1), id: "b" }])
    == expected
}

test "an earlier Feast leaves a later one's closing alone, unless that one was held" {
  library = half_minutes(["a", "b", "c", "d"])
  feasts = [on_day(0), ending_with(on_day(19), library[0])]
  expect outline(library, feasts) == "b:en c:en / d:en a:en"
  expect outline(library, feasts, [Hearing { date: day(19), id: "d" }]) == "a:en b:en"
}

test "a passage that doesn't fit is passed over for a shorter one" {
  library = [passage("a", [("en", 40)]), passage("b", [("en", 21)]), passage("c", [("en", 20)])]
  expect outline(library, [feast()]) == "a:en c:en"
}

test "a Feast that was held isn't planned again, and only what was heard there counts" {
  library = half_minutes(["a", "b", "c"])
  feasts = [on_day(0, [Pick { passage: library[1] }]), on_day(19)]
  expect outline(library, feasts, [Hearing { date: day(0), id: "a" }]) == "b:en c:en"
}

test "a turn counts if it was at one of the year's Feasts, and not at another gathering" {
  (when, expected) = each((0, "Ben"), (-19, "Ana"))
  readers = [reader("Ana", ["en"]), reader("Ben", ["en"])]
  year = plan_year(Community {
    passages: half_minutes(["a"]),
    feasts: [0, 19].map(number => Feast { ..on_day(number), readers }),
    heard: [Hearing { date: day(0), id: "a" }, Hearing { date: day(when), id: "b", reader: "Ana" }],
  })

  expect year[0].readings[0].reader?.name == expected
}

test "a long passage doesn't crowd out a language" {
  library = [passage("long", [("en", 55)]), passage("a", [("en", 20)]), passage("b", [("es", 35)])]
  expect outline(library, [Feast { ..feast(), languages: ["en", "es"] }]) == "a:en b:es"
}

test "a language takes more than its share if the others leave room" {
  library = [passage("a", [("es", 10)]), passage("b", [("es", 10)]), passage("c", [("en", 45)])]
  expect outline(library, [Feast { ..feast(), languages: ["en", "es"] }]) == "a:es c:en"
}

test "general passages don't crowd out the theme, when there's room for it and every language" {
  library = [
    passage("joyful", [("en", 36)], ["joy"]),
    passage("a", [("en", 26)]),
    passage("b", [("es", 22)]),
  ]
  expect outline(library, [Feast { ..feast(), themes: ["joy"], languages: ["en", "es"] }])
    == "joyful:en b:es"
}

test "a language's only passage is kept for it, among up to ten themes and languages" {
  (count, expected) = each((8, "both:es other:en"), (9, "both:en other:en"))
  library = [passage("both", [("en", 5), ("es", 5)]), passage("other", [("en", 5)])]
  themes = List.filled_by(count, at => "theme {at}")
  expect outline(library, [Feast { ..feast(), themes, languages: ["en", "es"] }]) == expected
}

test "a theme that was heard lately still gets one reading, and general passages the rest" {
  library = ["a", "b"].map(id => passage(id, [("en", 30)], ["joy"])) + half_minutes(["c", "d"])
  feasts = [0, 19].map(number => Feast { ..on_day(number), themes: ["joy"] })
  expect outline(library, feasts) == "a:en b:en / a:en c:en"
}

test "each of a Feast's themes gets a reading" {
  library = ["a", "b"].map(id => passage(id, [("en", 30)], ["joy"]))
    + [passage("c", [("en", 30)], ["hope"])]
  expect outline(library, [Feast { ..feast(), themes: ["joy", "hope"] }]) == "a:en c:en"
}

test "a reader of short texts isn't given a long one that has no spaces" {
  text = each("one–two–three–four…five--six", "a\u{200b}b\u{200b}c\u{200b}d\u{200b}e")
  long = Frozen.of(Passage { id: "a", themes: [], versions: [Version("en", "Book", text)] })
  expect outline([long], [Feast { ..feast(), readers: [reader("Ana", ["en"], :up_to(4))] }]) == ""
  expect outline([long], [Feast { ..feast(), readers: [reader("Ana", ["en"], :up_to(6))] }])
    == "a:en"
}

test "a community with nothing to read gets empty programs" {
  expect outline([], [on_day(0), on_day(19)]) == " / "
  expect outline(half_minutes(["a"]), [Feast { ..feast(), readers: [] }]) == ""
}

fn with_rows(gathering: Feast, ids: [Str]) -> Feast {
  Feast { ..gathering, kept: ids.map(id => row(id, "en", "Ana")) }
}

test "an earlier Feast leaves a later one's rows alone, even one that will be dropped" {
  later = with_rows(on_day(19), ["a", "b", "c"])
  expect outline(half_minutes(["a", "b", "c", "d", "e"]), [on_day(0), later])
    == "d:en e:en / a:en b:en"
}

test "a held Feast's rows aren't hearings" {
  feasts = [with_rows(on_day(0), ["a"]), on_day(19)]
  expect outline(half_minutes(["a", "b", "c", "d"]), feasts, [Hearing { date: day(0), id: "d" }])
    == "a:en b:en"
}

test "a Feast with rows is only filled while more than a fifth of its time is left" {
  (seconds, expected) = each((48, "a:en"), (47, "a:en b:en"))
  library = [passage("a", [("en", seconds)]), passage("b", [("en", 1)]), passage("c", [("en", 1)])]
  expect outline(library, [with_rows(feast(), ["a"])]) == expected
}

test "a Feast with rows still gets a reading for its theme in the last fifth" {
  library = [passage("joyful", [("en", 5)], ["joy"]), passage("a", [("en", 50)])]
  expect outline(library, [with_rows(Feast { ..feast(), themes: ["joy"] }, ["a"])])
    == "a:en joyful:en"
}

test "at a Feast with rows, new readings go between those and the closing" {
  library = ["a", "b", "c"].map(id => passage(id, [("en", 20)]))
  expect outline(library, [with_rows(ending_with(feast(), library[1]), ["c", "b"])])
    == "c:en a:en b:en"
}

// The tests from here on draw their communities, mostly by sketches.tests.

fn picks_as_hearings(year: [Program]) -> List<Hearing> {
  year.flat_map(program => {
    picks = set_readings(program.feast)
    picks.map(pick => Hearing { date: program.feast.date, id: pick.passage.id })
  })
}

// Returns the readings with the last one moved to just after the picks, if it has to be a closing.
fn as_chosen(program: Program) -> List<Reading> {
  if program.feast.closing is none { return program.readings }
  var readings = program.readings
  last = readings.pop() else panic("a Feast with a closing has a reading")
  readings.insert(program.feast.picks.size, last)
  readings
}

// A passage that could have been added is only left out of the last fifth, for being heard too
// near.
fn expect_no_room_for_more(program: Program, community: Community, known: [Hearing]) {
  asked = program.feast
  ids = program.readings.map(reading => reading.passage.id)
  room = feast_seconds - program.readings.sum(reading => length_of(reading.version))
  for left in community.passages {
    if ids.has(left.id) or not could_fill(asked, left, room) { continue }
    expect room <= last_fifth and model.days_of_rest(known, left.id, asked.date) <= 180
  }
}

test "every program keeps the rules, and has no room for a passage that may fill it" (
  passages: List<PassageSketch>,
  readers: List<ReaderSketch>,
  feasts: List<FeastSketch>,
) {
  community = sketched_community(passages, readers, feasts)
  year = plan_year(community)
  expect year.map(program => program.feast.date) == community.feasts.map(asked => asked.date)
  var known = picks_as_hearings(year)
  for at, program in year {
    asked = community.feasts[at]
    picks = set_readings(asked)
    readings = as_chosen(program)
    ids = readings.map(reading => reading.passage.id)
    room = feast_seconds - readings.sum(reading => length_of(reading.version))
    expect Set.of(ids).size == ids.size
    expect ids[..picks.size] == picks.map(pick => pick.passage.id)
    expect room >= 0 or ids.size == picks.size
    expect_no_room_for_more(program, community, known)

    known += ids.map(id => Hearing { date: asked.date, id })
    for added in readings[picks.size..] { expect could_fill(asked, added.passage, feast_seconds) }

    for reading in program.readings {
      if reading.reader is some(person) {
        expect asked.readers.has(person) and would_read(person, reading.version)
      }
    }

    for added in readings[picks.size..] { expect added.reader is not none }
    for place, pick in picks {
      reading = readings[place]
      readable = readable_versions(asked, pick)
      if pick.language is some(named) { expect reading.version.language == named }
      if reading.reader is some(person) {
        expect readable.has(reading.version) and (pick.reader else person.name) == person.name
      } else {
        expect readable.is_empty()
        expect pick.reader is not none
          or not asked.readers.any(person => would_read(person, reading.version))
      }
    }
  }
}

test "with one language, the year matches a plain model" (
  lengths: List<Words>,
  last: List<Small?>,
) {
  passages = List.filled_by(lengths.size, at => passage("p{at}", [("en", lengths[at])]))
  var last_heard = List.filled(lengths.size, -1000), heard = List<Hearing>()
  for at in 0..min(lengths.size, last.size) {
    days_ago = last[at] else continue
    last_heard[at] = -1 - days_ago
    heard.push(Hearing { date: day(-1 - days_ago), id: "p{at}" })
  }

  length = feast().minutes * 60
  var expected = List<Text>()
  for today in [0, 19, 38, 57] {
    var room = length, labels = List<Text>()
    loop {
      rest_needed = if room <= length / 5 { 181 } else { 1 }
      open = List
        .filled_by(lengths.size, at => at)
        .filter(at => today - last_heard[at] >= rest_needed and lengths[at] <= room)
      next = open.min_by(at => (last_heard[at], at)) else break
      last_heard[next] = today
      room -= lengths[next]
      labels.push("p{next}:en")
    }

    expected.push(labels.join(" "))
  }

  expect outline(passages, [0, 19, 38, 57].map(number => on_day(number)), heard)
    == expected.join(" / ")
}

fn schedule_of(year: [Program]) -> List<Entry> {
  year.flat_map(program => program.readings.map(reading => Entry {
    date: program.feast.date,
    id: reading.passage.id,
    language: reading.version.language,
    reader: reading.reader?.name,
  }))
}

test "with languages, themes, picks and a history, the year matches a plain model" (
  passages: List<PassageSketch>,
  readers: List<ReaderSketch>,
  feasts: List<FeastSketch>,
  heard: List<(Small, Day)>,
) {
  var community = sketched_community(passages, readers, feasts)
  community.feasts.reverse()
  community.heard = sketched_history(heard)
  expect schedule_of(plan_year(community)) == model.schedule_for(community)
}

// This knows nothing of how passages are ranked or how the time is shared out.
test "a passage is never added while its twin, which has rested longer, is left out" (
  passages: List<PassageSketch>,
  readers: List<ReaderSketch>,
  feasts: List<FeastSketch>,
  heard: List<(Small, Day)>,
) {
  var community = sketched_community(passages + passages, readers, feasts)
  community.heard = sketched_history(heard)
  year = plan_year(community)
  var known = community.heard + picks_as_hearings(year)
  for program in year {
    date = program.feast.date
    ids = program.readings.map(reading => reading.passage.id)
    added = as_chosen(program)[set_readings(program.feast).size..].map(reading => reading.passage)
    for chosen in added {
      for twin in community.passages {
        if twin.themes != chosen.themes or twin.versions != chosen.versions or ids.has(twin.id) {
          continue
        }

        expect model.days_of_rest(known, twin.id, date)
          <= model.days_of_rest(known, chosen.id, date)
      }
    }

    known += added.map(chosen => Hearing { date, id: chosen.id })
  }
}

// Returns the Feast's themes, and its languages, that none of the readings has.
fn unmet_by(readings: [Reading], gathering: Feast) -> (List<Text>, List<Text>) {
  (
    gathering.themes.filter(theme => readings.all(it => not it.passage.themes.has(theme))),
    gathering.languages.filter(language => readings.all(it => it.version.language != language)),
  )
}

// These reach beyond 180 days from the first Feasts, both ways.
type DistantDay = Int where -200 <= it <= 260

test "the last fifth is filled with what isn't heard within 180 days, and with nothing else" (
  passages: List<PassageSketch>,
  feasts: List<FeastSketch>,
  heard: List<(Small, DistantDay)>,
) {
  anyone = ReaderSketch { languages: copy Language.all, limit: none }
  var community = sketched_community(passages, [anyone, anyone], feasts)
  community.heard = heard.map(((number, when)) => Hearing { date: day(when), id: "p{number}" })
  year = plan_year(community)
  var known = community.heard + picks_as_hearings(year)
  for program in year {
    asked = program.feast
    var room = feast_seconds
    readings = as_chosen(program)
    for at, reading in readings {
      only_fills_time = at >= set_readings(asked).size
        and unmet_by(readings[..at], asked) == unmet_by(readings[..at + 1], asked)
      if only_fills_time and room <= last_fifth {
        expect model.days_of_rest(known, reading.passage.id, asked.date) > 180
      }

      room -= length_of(reading.version)
    }

    expect_no_room_for_more(program, community, known)
    known += program.readings.map(reading => Hearing { date: asked.date, id: reading.passage.id })
  }
}

test "one very short passage among 300 isn't heard twice within 180 days" {
  // At 120 words a minute, with a pause, these take as long as 80 to 260 words, and as 8.
  var rng = random.new(each(1, 2, 3))
  passages = List.filled_by(300, at => passage("p{at}", [("en", 50 + rng.below(91))]))
    + [passage("tiny", [("en", 14)])]
  feasts = List.filled_by(19, at => Feast { ..on_day(at * 19), minutes: 12 })
  dates = plan_year(Community { passages, feasts, heard: [] })
    .filter(program => program.has(passages[300]))
    .map(program => program.feast.date)
  for at in 1..dates.size { expect time.days_between(dates[at - 1], dates[at]) > 180 }
}

test "no other choice of passages would give more of a Feast's themes and languages a reading" (
  passages: [PassageSketch; 7],
  limits: [Words; 3],
  picks: [(PickSketch?, PickSketch?); 2],
) {
  community = crowded_community(passages, limits, picks)
  for program in plan_year(community) {
    asked = program.feast
    picked = copy as_chosen(program)[..set_readings(asked).size]
    open = community.passages.filter(it => picked.all(reading => reading.passage.id != it.id))
    room = feast_seconds - picked.sum(reading => length_of(reading.version))
    (themes, languages) = unmet_by(picked, asked)
    fewest = model.selections(asked, open, room, themes, languages).map(it => it.unmet).min()
    left = unmet_by(program.readings, asked)
    expect left.0.size + left.1.size == fewest
  }
}

test "when time is short, the year still matches the plain model" (
  passages: [PassageSketch; 7],
  limits: [Words; 3],
  picks: [(PickSketch?, PickSketch?); 2],
) {
  community = crowded_community(passages, limits, picks)
  expect schedule_of(plan_year(community)) == model.schedule_for(community)
}

test "with kept rows, the year matches the plain model" (sketch: KeptYear) {
  community = sketch.community()
  expect schedule_of(plan_year(community)) == model.schedule_for(community)
}

// Returns the community with each of the year's programs as its Feast's rows.
fn keeping_all(take community: Community, year: [Program]) -> Community {
  for edit gathering in community.feasts {
    program = year.first_where(program => program.feast.date == gathering.date) else continue
    gathering.kept = program.readings.map(reading => reading.as_row())
  }

  community
}

fn expect_keeping_changes_nothing(community: Community) {
  year = plan_year(community)
  again = plan_year(keeping_all(community, year))
  expect again.map(program => program.readings) == year.map(program => program.readings)
  expect again.all(program => changes.of(program) is none)
}

test "keeping a year's schedule gives the same programs" (
  passages: List<PassageSketch>,
  readers: List<ReaderSketch>,
  feasts: List<FeastSketch>,
  heard: List<(Small, Day)>,
) {
  var community = sketched_community(passages, readers, feasts)
  community.heard = sketched_history(heard)
  expect_keeping_changes_nothing(community)
}

test "keeping a year's schedule gives the same programs when time is short" (
  passages: [PassageSketch; 7],
  limits: [Words; 3],
  picks: [(PickSketch?, PickSketch?); 2],
) {
  expect_keeping_changes_nothing(crowded_community(passages, limits, picks))
}

test "a schedule that came from keeping another can be kept in turn" (sketch: KeptYear) {
  expect_keeping_changes_nothing(sketch.community())
}

// This knows nothing of the order in which rows are taken.
test "a row only changes if its Feast can't have it, and keeping breaks no rule" (
  sketch: KeptYear,
) {
  community = sketch.community()
  for program in plan_year(community) {
    asked = program.feast
    picks = set_readings(asked)
    readings = as_chosen(program)
    rows = readings.map(reading => reading.as_row())
    expect rows[..picks.size].map(it => it.id) == picks.map(pick => pick.passage.id)
    expect readings.sum(it => length_of(it.version)) <= feast_seconds or rows.size == picks.size

    var room = feast_seconds
    for at, reading in readings {
      expect reading.reader is some(person)
          and asked.readers.has(person)
          and would_read(person, reading.version)
        or (reading.reader is none and at < picks.size)
      if at < picks.size or asked.kept.has(rows[at]) { room -= length_of(reading.version) }
    }

    for lost in asked.kept.filter(it => not rows.has(it)) {
      if picks.first_where(pick => pick.passage.id == lost.id) is some(pick) {
        expect not model.pick_allows(asked, pick, lost)
      } else if model.version_for_reader(asked, community.passages, lost) is some(version) {
        expect not community.passages.any(it => {
          it.id == lost.id and could_fill(asked, Passage { ..it.value, versions: [version] }, room)
        })
      }
    }
  }
}

test "a reader who's away from one Feast changes no other, and nobody else's reading" (
  sketch: KeptYear,
  away: Small,
) {
  year = plan_year(sketch.community())
  var community = keeping_all(sketch.community(), year)
  name = "r{away % 3}"
  community.feasts[0].readers.retain(person => person.name != name)

  // A pick of theirs might be read in a longer translation, and so take another reading's time.
  community.feasts[0].minutes = 10
  for program in plan_year(community) {
    change = changes.of(program) else continue
    expect program.feast.date == day(0) and change.was.all(it => it.reader == name)
  }
}
