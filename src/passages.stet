// The community's passages, and how long each takes to read.
import ./words { count_words }

// A Feast falls on one date, so nothing in it lasts longer than a day.
pub const minutes_in_a_day = 24 * 60
pub type Seconds = Int where 0 <= it <= minutes_in_a_day * 60
pub type WordsPerMinute = Int where it >= 1

pub const usual_words_per_minute = 120
pub const usual_pause = 10

pub data Pace {
  words_per_minute: WordsPerMinute = usual_words_per_minute,
  pause: Seconds = usual_pause,
}

// A passage in one language. No other module can change its text or its source.
pub type Version {
  pub readonly language: Text,
  pub readonly source: Text,
  pub readonly text: Text,
  pub readonly words: Size,
  pub readonly seconds: Int,  // This includes the pause that follows it.
}
  claim @words == count_words(@text)
  claim @seconds >= 0

pub Version is Equal

// A passage with no themes suits any Feast. It has at most one text in each language.
pub data Passage { id: Text, themes: List<Text>, versions: List<Version> }
  where not versions.is_empty(),
    every i in 0..versions.size {
      every j in 0..i { versions[j].language != versions[i].language }
    }

// `timed` is how long the community says that it takes, as for a prayer that's chanted.
pub fn Version.new(
  language: Str,
  source: Str,
  text: Str,
  pace: Pace = Pace {},
  timed: Seconds? = none,
) -> Version {
  claim result.language == language and result.source == source and result.text == text

  words = count_words(text)
  spoken: Int = timed else (words * 60).ceil_div(pace.words_per_minute)
  Version { language, source, text, words, seconds: spoken + pace.pause }
}

pub fn Passage.version_in(self, language: Str) -> read Version? {
  @versions.first_where(version => version.language == language)
}
