test "words are counted as a person would count them" {
  expect count_words("") == 0
  expect count_words("  one\ttwo\r\nthree\u{a0}four ") == 4
  expect count_words("Bahá’u’lláh’s well-being") == 2
  expect count_words("light—and warmth … * * *") == 3
  expect count_words("« 19 mois ! »") == 2
  expect count_words("ما می\u{200c}خوانیم") == 2
  expect count_words("ሰላም፡ለሁሉም") == 2
}

test "a script without spaces isn't one long word" {
  expect count_words("我们是一家人。") == 6
  expect count_words("ひかりとLED") == 5
  expect count_words("สวัสดีครับ") == 3
}

test "the time is the words at the pace, rounded up, and a pause" {
  expect Version("English", "Book", "word ".repeat(120)).seconds == 70
  expect Version("English", "Book", "word").seconds == 11
  expect Version("English", "Book", "a b c", Pace { words_per_minute: 60, pause: 0 }).seconds == 3
}

test "a timed passage takes the time that was given" {
  expect Version("Arabic", "Book", "a b c", timed: 90).seconds == 100
}
