// When each passage is heard, so that the one that has rested longest can go next.
import time
import ./feasts { Feast }
import ./passages { Passage }

// This reaches two Feasts either way, even across the intercalary days.
const days_counted_as_lately = 45

// We'd rather end a Feast a little early than fill it with what's heard this near to it.
const days_too_near_to_fill = 180

pub type Rotation { dates_by_id: Map<Text, List<time.Date>> = Map() }

pub fn Rotation.new() -> Rotation { Rotation {} }

pub fn Rotation.record(edit self, id: Str, date: time.Date) {
  claim @hearings(id) == (old self).hearings(id) + [date]
  claim every other: Text {
    other == id or @hearings(other) == (old self).hearings(other)
  }

  @dates_by_id.get_or_insert(id, []).push(date)
}

pub fn Rotation.record_all(edit self, ids: [Text], date: time.Date) {
  claim every id: Text, heard: time.Date {
    @hearings(id).has(heard)
      == ((old self).hearings(id).has(heard) or (heard == date and ids.has(id)))
  }

  for at, next in ids {
    invariant every id: Text, heard: time.Date {
      @hearings(id).has(heard)
        == ((old self).hearings(id).has(heard) or (heard == date and ids[..at].has(id)))
    }

    @record(next, date)
  }
}

// Returns the days to the nearest hearing, or none if there isn't one. A later one counts too, so
// that a passage isn't used just before the Feast whose host has picked it.
fn Rotation.days_of_rest(self, id: Str, date: time.Date) -> Int? {
  claim every heard in @hearings(id) { result is some(days) and days <= days_apart(heard, date) }
  claim if result is some(days) {
    any heard in @hearings(id) { days == days_apart(heard, date) }
  }

  dates = try @dates_by_id.get(id)
  dates.map(heard => time.days_between(heard, date).abs()).min()
}

pub fn Rotation.is_well_rested(self, id: Str, date: time.Date) -> Bool {
  claim result == every heard in @hearings(id) { days_apart(heard, date) > 180 }

  days = @days_of_rest(id, date) else return true
  days > days_too_near_to_fill
}

// Returns the passages that suit the Feast, best first. Ties stay in the community's order.
pub fn Rotation.rank(self, passages: [Frozen<Passage>], feast: Feast) -> List<Frozen<Passage>> {
  claim is_permutation(result, passages.filter(passage => feast.suits(passage)))

  // Of two that are both on the theme or both general, the one that has rested longer is first.
  claim every j in 0..result.size {
    every i in 0..j {
      feast.is_on_theme(result[i]) != feast.is_on_theme(result[j])
        or @has_rested_as_long(result[i].id, result[j].id, feast.date)
    }
  }

  keyed = passages.filter(passage => feast.suits(passage)).map(passage => {
    is_general = not feast.is_on_theme(passage)
    rest = @days_of_rest(passage.id, feast.date) else Int.max_value()
    (
      (rest <= days_counted_as_lately, is_general, -rest, feast.missing_languages(passage).size),
      passage,
    )
  })

  in_order = keyed.sorted_by(((key, _)) => key)

  // This step and the next keep the proof quick: each key holds its own passage's rest.
  prove every (key, passage) in in_order {
    key.1 != feast.is_on_theme(passage)
      and key.0 == (-key.2 <= days_counted_as_lately)
      and -key.2 == (@days_of_rest(passage.id, feast.date) else Int.max_value())
  }

  // So sorting the keys sorts the rests.
  prove every j in 0..in_order.size {
    every i in 0..j {
      in_order[i].0.1 != in_order[j].0.1 or in_order[i].0.2 <= in_order[j].0.2
    }
  }

  in_order.map(((_, passage)) => passage)
}

// Whenever `id` is heard, `other` is heard at least as near to the date.
spec fn Rotation.has_rested_as_long(self, id: Str, other: Str, date: time.Date) -> Bool {
  every heard in @hearings(id) {
    any rival in @hearings(other) { days_apart(rival, date) <= days_apart(heard, date) }
  }
}

pub spec fn Rotation.hearings(self, id: Str) -> [time.Date] { @dates_by_id.get(id) else [] }

spec fn days_apart(a: time.Date, b: time.Date) -> Int {
  max(time.days_between(a, b), time.days_between(b, a))
}
