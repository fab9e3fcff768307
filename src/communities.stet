// All that a community has supplied: its passages, readers and Feasts, and what it has heard.
import time
import ./feasts { Feast }
import ./passages { Passage }

// A passage that was read at an earlier gathering.
pub data Hearing { date: time.Date, id: Text, reader: Text? = none }

pub data Community {
  passages: List<Frozen<Passage>>,
  passage_themes: List<Text> = [],  // Each is here once, in the order of the sheet's rows.
  reader_names: List<Text> = [],    // These are all of readers.csv, in its order.
  feasts: List<Feast>,
  heard: List<Hearing>,
}

// Planning such a Feast again would count passages as heard that never were.
pub fn Community.was_held(self, feast: Feast) -> Bool {
  claim result == any hearing in @heard { hearing.date == feast.date }

  @heard.any(hearing => hearing.date == feast.date)
}

// Returns the reader's name for each reading at a Feast that was held. Other gatherings don't
// count, or a newcomer would be first in line until they'd caught up with years of history.
pub fn Community.turns_taken(self) -> List<Text> {
  claim every name: Text { result.has(name) == @has_had_a_turn(name) }

  dates = Set.of(@feasts.map(feast => feast.date))
  @heard.filter(hearing => dates.has(hearing.date)).filter_map(hearing => hearing.reader)
}

pub spec fn Community.has_had_a_turn(self, name: Str) -> Bool {
  any hearing in @heard {
    hearing.reader == name and any feast in @feasts { feast.date == hearing.date }
  }
}
