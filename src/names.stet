// The community's names of one kind, such as its passages' ids, and what each stands for. A name is
// found however it's typed.
import ./spelling { name_key }

pub type Names<T> { by_key: Map<Text, T> }

pub fn Names.new() -> Names<T> { Names { by_key: Map() } }

pub fn Names.get(self, typed: Str) -> read T? { @by_key.get(name_key(typed)) }

pub fn Names.put(edit self, typed: Str, take item: T) { @by_key[name_key(typed)] = item }

// These are in the order in which their names first came.
pub fn Names.values<T: Copy>(self) -> List<T> { @by_key.values() }

// Returns the spelling that a name had first, so that other modules can compare names by `==`.
pub fn add(edit spellings: Names<Text>, typed: Str) -> Text {
  spellings.by_key.get_or_insert(name_key(typed), typed)
}

// Returns the first spelling of each, with no repeats.
pub fn add_all(edit spellings: Names<Text>, typed: [Text]) -> List<Text> {
  var names = List<Text>()
  for name in typed { names.push_unique(add(edit spellings, name)) }
  names
}
