import ./document { Document, Key }

pub fn key_text(key: Key) -> Text { key.map(name => name.utf8_lossy()).join("/") }

// Each setting as name=value, with a ? after one that's ambiguous.
pub fn settings_of(parsed: Document?) -> List<Text> {
  found = parsed else return ["unreadable"]
  found.entries.filter_map((key, entry) => {
    value = try entry.value
    "{key_text(key)}={value.utf8_lossy()}{if found.has_place_for(key) { "" } else { "?" }}"
  })
}

pub fn contents(text: Str?) -> List<u8>? { copy (try text).bytes }
