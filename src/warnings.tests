import ./communities { Hearing }
import ./feasts { Feast }
import ./passages { Passage }
import ./planner
import ./samples { day, feast, passage, reader }

fn warnings_for(take gathering: Feast, take passages: List<Frozen<Passage>> = []) -> List<Text> {
  for_program(planner.plan_year(Community { passages, feasts: [gathering], heard: [] })[0])
}

test "a program is short when over a fifth of its time is unused" {
  expect warnings_for(feast(), [passage("a", [("en", 60)])]).is_empty()
  expect warnings_for(feast(), [passage("a", [("en", 48)])]).is_empty()
  expect warnings_for(feast(), [passage("a", [("en", 47)])])
    == ["It's 0:13 short, as no other suitable passage fits."]
}

test "picks that run over or have no reader are pointed out" {
  picks = [
    Pick { passage: passage("a", [("en", 100)]) },
    Pick { passage: passage("b", [("en", 25)]), reader: "Ana" },
  ]
  expect warnings_for(Feast { ..feast(picks), readers: [reader("Ana", ["en"], :up_to(20))] }) == [
    `"a" needs a reader: none of this Feast's readers has accepted 100 words in en.`,
    `"b" needs a reader: Ana hasn't accepted 25 words in en.`,
    "The host's picks run 1:05 over. All are kept.",
  ]
}

test "a closing that runs over or has no reader is pointed out as a pick is" {
  closing = Pick { passage: passage("z", [("en", 70)]) }
  gathering = Feast { ..feast(), readers: [reader("Ana", ["en"], :up_to(20))], closing }
  no_reader = `"z" needs a reader: none of this Feast's readers has accepted 70 words in en.`
  expect warnings_for(gathering) == [no_reader, "The host's picks run 0:10 over. All are kept."]
  expect warnings_for(Feast { ..gathering, picks: [Pick { passage: passage("a", [("en", 21)]) }] })
    == [
      `"a" needs a reader: none of this Feast's readers has accepted 21 words in en.`,
      no_reader,
      "The host's picks run 0:31 over. All are kept.",
    ]
}

test "a theme, a language or a translation that's missing is pointed out" {
  gathering = Feast { ..feast(), themes: ["joy"], languages: ["en", "es"] }
  expect warnings_for(gathering, [passage("a", [("en", 60)])])
    == [`Nothing is on the theme "joy".`, "Nothing is read in es.", `"a" has no translation in es.`]
}

test "an unknown id in the history, and a reader who's left out, are pointed out" {
  community = Community {
    passages: [passage("a", [("en", 60)])],
    reader_names: ["Ana", "Ben"],
    feasts: [Feast { ..feast(), readers: [reader("Ana", ["en"]), reader("Ben", ["ne"])] }],
    heard: ["a", "z", "z"].map(id => Hearing { date: day(-1), id }),
  }

  expect for_year(community, planner.plan_year(community))
    == [`heard.csv names "z", which isn't in passages.csv.`, "Ben has no reading at any Feast."]
}
