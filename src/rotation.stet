// When each passage is heard, so that the one that has rested longest can go next.
import time
import ./feasts { Feast }
import ./passages { Passage }

// This reaches two Feasts either way, even across the intercalary days.
const days_counted_as_lately = 45

pub type Rotation { dates_by_id: Map<Text, List<time.Date>> = Map() }

pub fn Rotation.new() -> Rotation { Rotation {} }

pub fn Rotation.record(edit self, id: Str, date: time.Date) {
  @dates_by_id.get_or_insert(id, []).push(date)
}

// Returns the days to the nearest hearing, or none if there isn't one. A later one counts too, so
// that a passage isn't used just before the Feast whose host has picked it.
fn Rotation.days_of_rest(self, id: Str, date: time.Date) -> Int? {
  dates = try @dates_by_id.get(id)
  dates.map(heard => time.days_between(heard, date).abs()).min()
}

// Returns the passages that suit the Feast, best first. Ties stay in the community's order.
pub fn Rotation.rank(self, passages: [Frozen<Passage>], feast: Feast) -> List<Frozen<Passage>> {
  claim is_permutation(result, passages.filter(passage => feast.suits(passage)))

  keyed = passages.filter(passage => feast.suits(passage)).map(passage => {
    is_general = not feast.is_on_theme(passage)
    rest = @days_of_rest(passage.id, feast.date) else Int.max_value()
    (
      (rest <= days_counted_as_lately, is_general, -rest, feast.missing_languages(passage).size),
      passage,
    )
  })

  keyed.sorted_by(((key, _)) => key).map(((_, passage)) => passage)
}
