// Builds communities from values that a test can draw. They use few names, so that themes,
// languages and picks overlap.
import ./communities { Community, Hearing }
import ./feasts { Feast, KeptRow, Pick }
import ./passages { Passage }
import ./readers { Reader }
import ./samples { day, feast, passage, reader, row }

// Every drawn Feast is this long.
const feast_minutes = 2
pub const feast_seconds = feast_minutes * 60
pub const last_fifth = feast_seconds / 5

pub type Language = en | es | fa
pub type Theme = joy | unity
pub type Words = Int where 1 <= it <= 70
pub type Small = Int where 0 <= it <= 9

// Some of these days are Feasts, which were then held, and some are after the last Feast.
pub type Day = Int where -60 <= it <= 200

pub data PassageSketch {
  first: (Language, Words),
  more: List<(Language, Words)>,
  themes: List<Theme>,
}

pub data ReaderSketch { languages: List<Language>, limit: Words? }

// Each number chooses among the passages, the passage's versions or the community's readers.
pub data PickSketch { passage: Small, language: Small?, reader: Small? }

pub data FeastSketch {
  themes: List<Theme>,
  languages: List<Language>,
  absent: Small,
  picks: List<PickSketch>,
  closing: PickSketch?,
}

// A row may name a passage or a reader that the community doesn't have.
data RowSketch { passage: Small, language: Language, reader: Small? }

pub fn sketched_community(
  passage_sketches: [PassageSketch],
  reader_sketches: [ReaderSketch],
  feast_sketches: [FeastSketch],
) -> Community {
  passages = List.filled_by(passage_sketches.size, at => sketched_passage(at, passage_sketches[at]))
  readers = List.filled_by(reader_sketches.size, at => {
    sketch = reader_sketches[at]
    languages = sketch.languages.map(language => language.name)
    reader(
      "r{at}",
      languages,
      if sketch.limit is some(words) { :up_to(words) } else { :any_length },
    )
  })

  var feasts = List<Feast>()
  for at, sketch in feast_sketches {
    picks = sketched_picks(sketch.picks, passages, readers)
    feasts.push(Feast {
      ..feast(picks),
      date: day(at * 19),
      closing: sketched_picks([sketch.closing].filter_map(it => it), passages, readers)
        .first_where(closing => picks.all(pick => pick.passage.id != closing.passage.id)),
      minutes: feast_minutes,
      themes: sketch.themes.map(theme => "{theme.name}"),
      languages: Set.of(sketch.languages).keys().map(language => "{language.name}"),
      readers: readers.filter(person => person.name != "r{sketch.absent}"),
    })
  }

  Community { passages, feasts, heard: [] }
}

fn sketched_passage(number: Int, sketch: PassageSketch) -> Frozen<Passage> {
  var versions: List<(Str, Int)> = [(sketch.first.0.name, sketch.first.1)]
  for (language, words) in sketch.more {
    if not versions.any(((had, _)) => had == language.name) {
      versions.push((language.name, words))
    }
  }

  passage("p{number}", versions, sketch.themes.map(theme => "{theme.name}"))
}

fn sketched_picks(
  sketches: [PickSketch],
  passages: [Frozen<Passage>],
  readers: [Frozen<Reader>],
) -> List<Pick> {
  var picks = List<Pick>()
  for sketch in sketches {
    if passages.is_empty() { break }
    chosen = passages[sketch.passage % passages.size]
    if picks.any(earlier => earlier.passage.id == chosen.id) { continue }
    var pick = Pick { passage: chosen }
    if sketch.language is some(number) {
      pick.language = chosen.versions[number % chosen.versions.size].language
    }

    if sketch.reader is some(number) and not readers.is_empty() {
      pick.reader = readers[number % readers.size].name
    }

    picks.push(pick)
  }

  picks
}

pub fn sketched_history(sketches: [(Small, Day)]) -> List<Hearing> {
  sketches.map(((number, when)) => Hearing {
    date: day(when),
    id: "p{number}",
    reader: "r{number}",
  })
}

// Time is short here: two Feasts each ask for every theme and language within two minutes. Each
// may have a pick, and a closing.
pub fn crowded_community(
  passages: [PassageSketch],
  limits: [Words; 3],
  picks: [(PickSketch?, PickSketch?); 2],
) -> Community {
  readers = List.filled_by(3, at => ReaderSketch {
    languages: [Language.all[at]],
    limit: max(limits[at], 71 - limits[at]),
  })

  feasts = picks.map(((pick, closing)) => FeastSketch {
    themes: copy Theme.all,
    languages: copy Language.all,
    absent: 9,
    picks: if pick is some(one) { [one] } else { [] },
    closing,
  })

  sketched_community(passages, readers, feasts)
}

// Two Feasts that were handed out under other sheets. Most of their rows can still be read.
pub data KeptYear {
  passages: [(Words, Words?, Words?, Theme?); 9],
  limits: [(Words?, Language?); 3],
  feasts: [(FeastSketch, [RowSketch?; 7]); 2],
  heard: List<(Small, Day)>,
}

pub fn KeptYear.community(self) -> Community {
  passages = @passages.map(((english, spanish, persian, theme)) => PassageSketch {
    first: (:en, english),
    more: [(Language.es, spanish), (Language.fa, persian)].filter_map(
      ((language, words)) => (language, try words)
    ),
    themes: if theme is some(one) { [one] } else { [] },
  })

  readers = @limits.map(((limit, unknown)) => ReaderSketch {
    languages: Language.all.filter(language => unknown != language),
    limit,
  })

  feasts =
    @feasts.map(((sketch, _)) => FeastSketch { ..sketch, picks: copy sketch.picks.first_items(3) })
  var community = sketched_community(passages, readers, feasts)
  community.heard = sketched_history(@heard)
  for at, (_, sketches) in @feasts {
    var kept = List<KeptRow>()
    for sketch in sketches.filter_map(sketch => sketch) {
      id = "p{sketch.passage}"
      if kept.any(earlier => earlier.id == id) { continue }
      kept.push(row(id, sketch.language.name, sketch.reader.map(number => "r{number % 4}")))
    }

    community.feasts[at].kept = kept
  }

  community
}
