// The community's passages, and how long each takes to read.
import unicode

// A Feast falls on one date, so nothing in it lasts longer than a day.
pub const minutes_in_a_day = 24 * 60
pub type Seconds = Int where 0 <= it <= minutes_in_a_day * 60
pub type WordsPerMinute = Int where it >= 1

pub const usual_words_per_minute = 120
pub const usual_pause = 10

pub data Pace {
  words_per_minute: WordsPerMinute = usual_words_per_minute,
  pause: Seconds = usual_pause,
}

// A passage in one language. No other module can change its text or its source.
pub type Version {
  pub readonly language: Text,
  pub readonly source: Text,
  pub readonly text: Text,
  pub readonly words: Size,
  pub readonly seconds: Int,  // This includes the pause that follows it.
}
  claim @words == count_words(@text)
  claim @seconds >= 0

pub Version is Equal

// A passage with no themes suits any Feast.
pub data Passage { id: Text, themes: List<Text>, versions: List<Version> }
  where not versions.is_empty()

// `timed` is how long the community says that it takes, as for a prayer that's chanted.
pub fn Version.new(
  language: Str,
  source: Str,
  text: Str,
  pace: Pace = Pace {},
  timed: Seconds? = none,
) -> Version {
  claim result.language == language and result.source == source and result.text == text

  words = count_words(text)
  spoken: Int = timed else (words * 60).ceil_div(pace.words_per_minute)
  Version { language, source, text, words, seconds: spoken + pace.pause }
}

pub fn Passage.version_in(self, language: Str) -> read Version? {
  @versions.first_where(version => version.language == language)
}

// Returns how many characters make a word in a script that has no spaces between its words.
table characters_per_word(script: unicode.Script) -> Int? {
  :han or :hiragana or :katakana => 1
  :thai or :lao or :khmer or :myanmar or :tibetan => 4
  else                           => none
}

const ethiopic_word_space = '\u{1361}'

// Splitting at spaces alone would count a page of Chinese as one word, and so hand it to a reader
// who asked for short texts.
pub fn count_words(text: Str) -> Size {
  var words: Size = 0, is_in_word = false, unspaced_run = 0
  for c in text.chars {
    if characters_per_word(unicode.script(c)) is some(size) {
      if unspaced_run % size == 0 { words += 1 }
      unspaced_run += 1
      is_in_word = false
    } else if c.is_space() or c == '—' or c == ethiopic_word_space {
      is_in_word = false
      unspaced_run = 0
    } else if not is_in_word and (unicode.is_letter(c) or unicode.is_digit(c)) {
      words += 1
      is_in_word = true
    }
  }

  words
}
