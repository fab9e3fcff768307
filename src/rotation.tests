import ./samples { day, feast, passage }

fn Rotation.ranked_ids(self, passages: [Frozen<Passage>], gathering: Feast) -> Text {
  @rank(passages, gathering).map(ranked => ranked.id).join(" ")
}

fn in_english(ids: [Str]) -> List<Frozen<Passage>> { ids.map(id => passage(id, [("en", 5)])) }

test "what's never been heard comes first, and then what has rested longest" {
  var rotation = Rotation()
  rotation.record("recent", day(-19))
  rotation.record("recent", day(-900))
  rotation.record("older", day(-38))
  expect rotation.ranked_ids(in_english(["recent", "older", "new", "newer"]), feast())
    == "new newer older recent"
}

test "a passage that's about to be heard waits too" {
  var rotation = Rotation()
  rotation.record("soon", day(19))
  rotation.record("past", day(-38))
  rotation.record("distant", day(900_000))
  expect rotation.ranked_ids(in_english(["soon", "past", "distant"]), feast())
    == "distant past soon"
}

test "the theme comes before general passages, and other themes are left out" {
  var rotation = Rotation()
  rotation.record("joyful", day(-46))
  library = [
    passage("mournful", [("en", 5)], ["grief"]),
    passage("general", [("en", 5)]),
    passage("joyful", [("en", 5)], ["joy"]),
  ]
  expect rotation.ranked_ids(library, Feast { ..feast(), themes: ["joy"] }) == "joyful general"
  expect rotation.ranked_ids(library, feast()) == "mournful general joyful"
}

test "a tie goes to the passage that every listener can follow" {
  library = [passage("one", [("en", 5)]), passage("both", [("en", 5), ("es", 5)])]
  expect Rotation().ranked_ids(library, Feast { ..feast(), languages: ["en", "es"] }) == "both one"
}

test "a passage on the theme gives way to a general one if it was heard lately" {
  var rotation = Rotation()
  rotation.record("joyful", day(-45))
  library = [passage("joyful", [("en", 5)], ["joy"]), passage("general", [("en", 5)])]
  expect rotation.ranked_ids(library, Feast { ..feast(), themes: ["joy"] }) == "general joyful"
}
