// The people who read aloud, and what each has accepted.
import ./passages { Version }

pub type Length = any_length | up_to(words: Int)

// Someone may take long texts in one language, and only short ones in another.
pub data Reader { name: Text, accepted: Map<Text, Length> }

// The reader listed this language, and the text is within any limit that they set for it.
pub spec fn is_willing(reader: Reader, version: Version) -> Bool {
  reader.accepted.has(version.language)
    and not (reader.accepted.get(version.language) is some(:up_to(limit)) and version.words > limit)
}

pub fn Reader.accepts(self, version: Version) -> Bool {
  claim result == is_willing(self, version)

  match @accepted.get(version.language) else return false {
    :any_length => true
    :up_to(words) => version.words <= words
  }
}

test "a reader accepts a text up to their limit in its own language" {
  reader = Reader {
    name: "Ana",
    accepted: Map.of_pairs([("Español", Length.any_length), ("English", Length.up_to(2))]),
  }

  expect reader.accepts(Version("English", "Book", "one two"))
  expect not reader.accepts(Version("English", "Book", "one two three"))
  expect reader.accepts(Version("Español", "Libro", "uno dos tres"))
  expect not reader.accepts(Version("Français", "Livre", "un"))
}
