test "the time is the words at the pace, rounded up, and a pause" {
  expect Version("English", "Book", "word ".repeat(120)).seconds == 70
  expect Version("English", "Book", "word").seconds == 11
  expect Version("English", "Book", "a b c", Pace { words_per_minute: 60, pause: 0 }).seconds == 3
}

test "a timed passage takes the time that was given" {
  expect Version("Arabic", "Book", "a b c", timed: 90).seconds == 100
}
