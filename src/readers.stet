// The people who read aloud, and what each has accepted.
import ./passages { Version }

pub type Length = any_length | up_to(words: Int)

// Someone may take long texts in one language, and only short ones in another.
pub data Reader { name: Text, accepted: Map<Text, Length> }

pub fn Reader.accepts(self, version: Version) -> Bool {
  match @accepted.get(version.language) else return false {
    :any_length => true
    :up_to(words) => version.words <= words
  }
}

test "a reader accepts a text up to their limit in its own language" {
  reader = Reader {
    name: "Ana",
    accepted: Map.of_pairs([("Español", Length.any_length), ("English", Length.up_to(2))]),
  }

  expect reader.accepts(Version("English", "Book", "one two"))
  expect not reader.accepts(Version("English", "Book", "one two three"))
  expect reader.accepts(Version("Español", "Libro", "uno dos tres"))
  expect not reader.accepts(Version("Français", "Livre", "un"))
}
