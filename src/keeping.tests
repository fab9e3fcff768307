import ./feasts { Pick }
import ./samples { feast, passage, reader, row }

fn library() -> List<Frozen<Passage>> {
  ["a", "b", "c", "d"].map(id => passage(id, [("en", 20), ("es", 20), ("fa", 20)]))
    + [passage("long", [("en", 50), ("es", 40)]), passage("sad", [("en", 5)], ["grief"])]
}

// A minute in two languages. Ana reads in three, Ben in English, and Cy short texts in Spanish.
fn keeping(take kept: List<KeptRow>, take picks: List<Pick> = []) -> Feast {
  readers = [
    reader("Ana", ["en", "es", "fa"]),
    reader("Ben", ["en"]),
    reader("Cy", ["es"], :up_to(20)),
  ]
  Feast { ..feast(picks), themes: ["joy"], languages: ["en", "es"], readers, kept }
}

fn started(gathering: Feast) -> Text {
  var casting = Casting()
  rows = start_program(gathering, library(), edit casting).readings.map(reading => reading.as_row())
  rows.map(it => "{it.id}:{it.language}:{it.reader else "-"}").join(" ")
}

test "rows stay as they are, however uneven their turns, for as long as they fit" {
  expect started(keeping(["d", "long", "b", "c", "a"].map(id => row(id, "en", "Ben"))))
    == "d:en:Ben b:en:Ben c:en:Ben"
}

test "a row that needs a reader keeps its place, and its language if that's possible" {
  (language, name, expected) = each(
    ("en", "Gone", "b:en:Ana"),
    ("en", "Cy", "b:en:Ana"),
    ("es", "Ben", "b:es:Ana"),
    ("fa", "Ana", "b:es:Cy"),
    ("gone", "Ana", "b:es:Ana"),
  )
  expect started(keeping([row("a", "en", "Ben"), row("b", language, name), row("c", "en", "Ben")]))
    == "a:en:Ben {expected} c:en:Ben"
}

test "a row that needs a reader doesn't take the time of a later one that can stay" {
  expect started(keeping([row("long", "es", "Cy"), row("a", "en", "Ben"), row("b", "es", "Cy")]))
    == "a:en:Ben b:es:Cy"
}

test "a row that no longer fits is read in a language that does, after a new pick" {
  expect started(keeping([row("long", "en", "Ben")], [Pick { passage: library()[0] }]))
    == "a:en:Ana long:es:Ana"
}

test "a row is dropped if its passage has gone or is for other themes" {
  expect started(keeping([row("gone", "en", "Ana"), row("sad", "en", "Ana"), row("a", "en", none)]))
    == "a:en:Ben"
}

test "a pick moves to the front, and picks that run over leave no room for a row" {
  kept = ["a", "b"].map(id => row(id, "es", "Cy"))
  expect started(keeping(kept, [Pick { passage: library()[1] }])) == "b:es:Cy a:es:Cy"
  expect started(keeping(kept, [4, 1].map(at => Pick { passage: library()[at] })))
    == "long:en:Ana b:es:Cy"
}

test "a later row's reader isn't given a new pick first" {
  expect started(keeping([row("b", "en", "Ana")], [Pick { passage: library()[0] }]))
    == "a:en:Ben b:en:Ana"
}

fn closing_with(at: Size, take kept: List<KeptRow>) -> Feast {
  Feast { ..keeping(kept), closing: Pick { passage: library()[at] } }
}

test "a closing goes last with its row's language and reader, or else with the language" {
  (name, expected) = each(("Cy", "a:es:Cy"), ("Gone", "a:es:Cy"), ("Ana", "a:es:Ana"))
  kept: List<KeptRow> = [row("a", "es", name), row("b", "en", "Ben"), row("c", "en", "Ana")]
  expect started(closing_with(0, kept)) == "b:en:Ben c:en:Ana {expected}"
}

test "a row that needs a reader goes before the closing, whose own row is one turn" {
  kept: List<KeptRow> = [row("a", "en", "Ana"), row("b", "en", "Ben"), row("c", "en", "Gone")]
  expect started(closing_with(0, kept)) == "b:en:Ben c:en:Ana a:en:Ana"
}

test "a new closing pushes out the last row, and isn't given to a reader who has one" {
  kept = ["b", "c", "d"].map(id => row(id, "en", "Ana"))
  expect started(closing_with(0, kept)) == "b:en:Ana c:en:Ana a:en:Ben"
}
