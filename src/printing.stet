// What it means for a page to print a passage. This is only for claims, and shares no code with
// the pages that it judges.
part proofs/printing

import markup
import ./passages { Passage, Version }

// The whole text, and straight after it the source.
pub spec fn quoted(version: Version) -> [u8] {
  "<blockquote dir='auto'>".bytes
    + version.text.bytes.html_escaped()
    + "</blockquote><cite dir='auto'>"
    + version.source.bytes.html_escaped()
    + "</cite>"
}

// An HTML parser reads back exactly what was supplied. It would drop a NUL, so sheets.stet refuses
// those.
pub proof fn reads_back(supplied: Str) {
  claim supplied.has(0) or supplied.bytes.html_escaped().html_decoded() == some(supplied.bytes)

  html_reads_back(supplied.bytes)
}

// The page has each of these, one after another.
pub spec fn prints(page: [u8], versions: [Version]) -> Bool {
  last = versions.last() else return true
  any at in 0..=page.size {
    prints(page[..at], versions[..versions.size - 1]) and page[at..].contains(quoted(last))
  }
}

// The page has each text that the passage has in any of these languages.
pub spec fn has_translations(page: [u8], passage: Passage, languages: [Text]) -> Bool {
  every version in passage.versions {
    if languages.has(version.language) { page.contains(quoted(version)) }
  }
}

// Each section has the version at its own place in the list.
pub spec fn has_one_each(sections: [Html], versions: [Version]) -> Bool {
  sections.size == versions.size
    and every i in 0..sections.size { sections[i].text().bytes.contains(quoted(versions[i])) }
}
