import ./feasts { Feast, Pick }
import ./planner
import ./samples { day, feast, passage, row }

// Ana reads the host's two picks, in English.
fn keeping(take kept: List<KeptRow>, number: Int = 0) -> Feast {
  picks = ["a", "b"].map(id => Pick { passage: passage(id, [("en", 30)]) })
  Feast { ..feast(picks), date: day(number), kept }
}

fn shown(take feasts: List<Feast>) -> Text {
  community = Community { passages: [], feasts, heard: [] }
  year_text(community, planner.plan_year(community), is_keeping: true)
}

test "a Feast that's as its rows have it is unchanged, and one with no rows isn't marked" {
  expect shown([keeping([row("a", "en", "Ana"), row("b", "en", "Ana")]), keeping([], 19)]) == """
    2027-03-21  Bahá  1:00 of 1:00  unchanged
      1.  a  0:30  en  Ana  host's pick
      2.  b  0:30  en  Ana  host's pick

    2027-04-09  Bahá  1:00 of 1:00
      1.  a  0:30  en  Ana  host's pick
      2.  b  0:30  en  Ana  host's pick

    2 programs, 0 warnings.
    Changed: none.

    """
}

test "a new order is a change, and the changed Feasts are listed by date" {
  swapped: List<KeptRow> = [row("b", "en", "Ana"), row("a", "en", "Ana")]
  expect shown([keeping(swapped, 19), keeping(swapped)]) == """
    2027-03-21  Bahá  1:00 of 1:00  changed
      1.  a  0:30  en  Ana  host's pick
      2.  b  0:30  en  Ana  host's pick

    2027-04-09  Bahá  1:00 of 1:00  changed
      1.  a  0:30  en  Ana  host's pick
      2.  b  0:30  en  Ana  host's pick

    2 programs, 0 warnings.
    Changed: 2027-03-21, 2027-04-09.

    """
}

test "what was and what is come before the warnings, each on one line, and aren't counted" {
  rows: List<KeptRow> = [
    row("long\ngone", "en", "Ana"),
    row("b", "es", "Ana"),
    row("a", "en", none),
  ]
  expect shown([Feast { ..keeping(rows), minutes: 2 }]) == """
    2027-03-21  Bahá  1:00 of 2:00  changed
      1.  a  0:30  en  Ana  host's pick
      2.  b  0:30  en  Ana  host's pick
      Was: long gone, en, Ana
      Was: b, es, Ana
      Was: a, en, (no reader)
      Now: a, en, Ana
      Now: b, en, Ana
      ! It's 1:00 short, as no other suitable passage fits.

    1 program, 1 warning.
    Changed: 2027-03-21.

    """
}

test "a new closing is marked, and is a change" {
  closing = Pick { passage: passage("z", [("en", 50)]) }
  rows: List<KeptRow> = [row("a", "en", "Ana"), row("b", "en", "Ana")]
  expect shown([Feast { ..keeping(rows), minutes: 2, closing }]) == """
    2027-03-21  Bahá  1:50 of 2:00  changed
      1.  a  0:30  en  Ana  host's pick
      2.  b  0:30  en  Ana  host's pick
      3.  z  0:50  en  Ana  closing
      Now: z, en, Ana

    1 program, 0 warnings.
    Changed: 2027-03-21.

    """
}
