// A path into the throwaway home would soon lead nowhere, so it's read as a path into the real one.
import system

// The real path is written as the program wrote the throwaway one. A spelling that was `seeded` is
// the user's own, and stays.
pub fn translated(take text: List<u8>, seeded: [u8], throwaway: Str, real: Str) -> List<u8> {
  var done = Set<List<u8>>()
  replacements = spellings(real)
  for at, spelling in spellings(throwaway) {
    if done.has(spelling) or seeded.contains(spelling) { continue }

    done.add(spelling)
    text = text.replace(spelling, replacements[at])
  }

  text
}

const kept_in_url =
  ascii_set_where(c => c is 'a'..='z' | 'A'..='Z' | '0'..='9' | '-' | '.' | '_' | '~' | '/')

// As it is, with JSON's optional escapes, and as in a URL.
fn spellings(path: Str) -> List<List<u8>> {
  (raw, ascii) = (system.raw_name_bytes(path), concat([with_unicode_escapes(path)]))
  [
    raw,
    ascii,
    raw.replace("/", `\/`),
    ascii.replace("/", `\/`),
    concat([raw.percent_encode(kept_in_url)]),
    concat([raw.percent_encode()]),
  ]
}

fn with_unicode_escapes(path: Str) -> Text {
  path.to_utf16()
    .map(unit => if unit < 128 { "{Char(u8(unit))}" } else { "\\u{Int(unit).hex(4)}" })
    .join("")
}
