import ./changes
import ./document { Document, Key }
import ./items { Item }
import ./merge
import ./report

pub fn key_text(key: Key) -> Text { key.map(name => name.utf8_lossy()).join("/") }

// The item's key as its file spells it, which is empty for a whole file.
pub fn name_of(item: Item) -> Key { item.part()?.name else [] }

// Each setting as name=value, with a ? after one that's ambiguous.
pub fn settings_of(parsed: Document?) -> List<Text> {
  found = parsed else return ["unreadable"]
  found.entries.filter_map((key, entry) => {
    value = try entry.value
    "{key_text(found.spelling(key))}={value.utf8_lossy()}{if found.has_place_for(key) { "" } else { "?" }}"
  })
}

pub fn contents(text: Str?) -> List<u8>? { copy (try text).bytes }

// The versions of a file that the idle runs left alone.
pub fn versions_of(seeded: Str?, session: Str?, original: Str?) -> changes.Versions {
  changes.Versions {
    seeded: contents(seeded),
    first_idle: contents(seeded),
    second_idle: contents(seeded),
    session: contents(session),
    original: contents(original),
  }
}

// The original once these items are merged into it, for a merge that doesn't remove it.
pub fn merged_text(path: Str, versions: changes.Versions, accepted: [Item]) -> Text {
  (merge.merged(path, versions, accepted) else panic("the file isn't removed")).utf8_lossy()
}

// Merges the items with these keys, or else all of them, into an original that's as it was seeded
// unless it's given.
pub fn merge_text(
  path: Str,
  seeded: Str?,
  session: Str?,
  only: [Text] = [],
  original: Str? = none,
) -> Text? {
  versions = versions_of(seeded, session, original else seeded)
  items = changes.find(path, versions, 1)
  accepted = items.filter(item => only.is_empty() or only.has(key_text(name_of(item))))
  merge.merged(path, versions, accepted)?.utf8_lossy()
}

// Each item as it's listed, without its number and its file. Unless they're given, the original and
// the idle runs have what was seeded.
pub fn offered(
  path: Str,
  seeded: Str?,
  session: Str?,
  original: Str? = none,
  idle: Str? = none,
) -> List<Text> {
  versions = changes.Versions {
    ..versions_of(seeded, session, original else seeded),
    first_idle: contents(idle else seeded),
    second_idle: contents(idle else seeded),
  }

  changes.find(path, versions, 1).map(item => {
    Text((report.describe(item).cut_text(": ").1 else panic("it names its file")).trim_end())
  })
}

// Every text of at most this many parts.
pub fn texts_of(parts: [Text], most: Size) -> List<Text> {
  if most == 0 { return [""] }

  [Text("")] + texts_of(parts, most - 1).flat_map(text => parts.map(part => text + part))
}
