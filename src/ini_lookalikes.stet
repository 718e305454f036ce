// Tells when a file that passes for INI, as a .profile can, has a change that's in none of its
// settings by name.
import ./document { Document, Entry, Key }
import ./formats { Format }
import ./ini
import ./text_lines

// Whether the session added, removed, changed or swapped a line such as #include. To git, that's a
// comment.
pub fn changes_directive(format: Format, seeded: Document, session: Document) -> Bool {
  format is :ini(:plain | :spaced, _) and directives(seeded.text) != directives(session.text)
}

// Whether the session reordered the settings, while in either version one uses another. To git,
// $NAME is never one of its settings.
pub fn reorders_uses(format: Format, seeded: Document, session: Document) -> Bool {
  :ini(dialect, hash) = format else return false
  if dialect is :git or not (seeded.text.has('$') or session.text.has('$')) { return false }

  before = ini.settings_in(seeded.text, dialect, hash)
  after = ini.settings_in(session.text, dialect, hash)
  order_of(before, among: after) != order_of(after, among: before)
    and (has_reference(seeded.text, before) or has_reference(session.text, after))
}

// The lines that begin as a comment does, but have an effect.
fn directives(text: [u8]) -> List<[u8]> {
  start = text_lines.start_of(text)
  lines = text[start..].split('\n').map(line => line.trim())
  found =
    lines.filter(line => ["#include", "#define", "#undef"].any(word => line.starts_with(word)))
  if text[start..].starts_with("#!") { [lines[0]] + found } else { found }
}

// The keys that both versions have. One that's repeated is there each time.
fn order_of(settings: [(Key, Entry)], among: [(Key, Entry)]) -> List<Key> {
  shared_keys = Set.of(among.map(each => copy each.0))
  settings.map(each => copy each.0).filter(key => shared_keys.has(key))
}

// Whether one setting's value uses another setting.
fn has_reference(text: [u8], settings: [(Key, Entry)]) -> Bool {
  var setters = Map<List<u8>, Set<Key>>()
  for (key, entry) in settings {
    name = (entry.name else panic("a setting has a name")).of(text)
    for variable in [name, variable_in(name)] { setters.get_or_insert(variable, Set()).add(key) }
  }

  settings.any(((key, entry)) => {
    variables_used(entry.written.of(text)).any(variable => {
      setters.get(variable) is some(keys) and (keys.size > 1 or not keys.has(key))
    })
  })
}

const operators = ascii_set(":-+?=#%/")

// What's set by a name such as `export PATH`, `$mod` or the `FLAGS +` of `FLAGS += -g`.
fn variable_in(name: [u8]) -> [u8] {
  last_word = name.trim_chars(operators).words().last() else name
  last_word.strip_prefix("$") else last_word
}

const word_bytes = ascii_set_where(c => c is 'a'..='z' | 'A'..='Z' | '0'..='9' | '_')
const name_bytes = ascii_set_where(c => word_bytes.has(c) or c is '.' | '-')

// Each NAME of a $NAME, a ${NAME} or a ${NAME:-default}. Only some readers end it at a dash.
fn variables_used(value: [u8]) -> List<[u8]> {
  value.split('$').list()[1..].flat_map(rest => {
    if rest.strip_prefix("\{") is some(braced) {
      inner = braced.cut('}').0
      [inner, inner[..inner.find_in(operators) else inner.size]]
    } else {
      [rest[..rest.skip(0, word_bytes)], rest[..rest.skip(0, name_bytes)]]
    }
  })
}
