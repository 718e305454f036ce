// A file's settings, and where each one is written. Each format has a reader that makes one.
import ./by_lines/cells { Version }
import ./meanings
import ./splice { Span }
import ./text_lines

// The names that lead to a setting, from the top of its file. The top itself has none. A setting
// has the same key in every version, however they spell it.
pub type Key = List<List<u8>>

pub const top: Key = []

// A setting's value in one version of a file, or none if that version doesn't have the setting.
pub type Value = List<u8>?

// How TOML writes a table. Every other entry is `plain`.
pub type Form =
  | plain
  | header   // [a]
  | implied  // only by the header of a table inside it, as in [a.b]
  | dotted   // a.b = 1
  | inline   // a = { b = 1 }
  | listed   // [[a]], whose members are the tables in the list

// A setting, or a group of them such as a section. A setting with no `lines` isn't in the text, and
// only marks where it would go.
pub data Entry {
  value: List<u8>?,           // what is shown, or none for a group
  meaning: List<u8>? = none,  // what is compared, if that isn't the value
  lines: Span,                // what goes if it's removed. A group's members aren't included.
  body: Span,                 // from its name to the end of its value
  written: Span,              // its value, as it's written
  name: Span? = none,         // its own name, in a format whose keys are meanings
  members: List<Key> = [],
  form: Form = :plain,

  // Its key doesn't say which place is meant, as when a name occurs twice. The spans are then those
  // of the first.
  is_ambiguous: Bool = false,
}

pub fn Entry.is_group(self) -> Bool { @value is none }

fn Entry.own_value(self) -> Value {
  if @lines.is_empty() and @form is :plain { none } else { @value }
}

fn Entry.own_meaning(self) -> Value { @meaning else @value }

pub type Document {
  pub readonly text: List<u8>,
  pub readonly entries: Map<Key, Entry>,

  // If it was read by lines, the cells that its entries were made from.
  pub lined_up: Version? = none,

  // For a name that's repeated, the names of the members that it has each time after the first.
  repeats: Map<Key, List<List<List<u8>>>> = Map(),
}
  // A group's members are below it, and every entry can be reached from the top.
  claim every key, entry in @entries {
    every member in entry.members { key.is_prefix_of(member) }
  }
  claim every key, _ in @entries {
    key.is_empty()
      or (@entries.get(key[..key.size - 1]) is some(parent) and parent.members.has(key))
  }

pub fn Document.new(take text: List<u8>) -> Document {
  start = Span.at(0)
  root = Entry { value: none, lines: start, body: start, written: start }
  Document { text, entries: Map.of_pairs([(top, root)]) }
}

pub fn key_below(parent: Key, name: [u8]) -> Key { (copy parent) + [copy name] }

pub fn parent_of(key: Key) -> Key { copy key[..key.size - 1] }

pub fn Document.entry(self, key: Key) -> read Entry {
  @entries.get(key) else panic("the key came from this document")
}

// Adds an entry to a group that has been added already. If the name is repeated, its values are
// joined, so that a change to any of them is seen.
pub fn Document.add(edit self, key: Key, take entry: Entry) {
  require entry.members.is_empty()

  if not @repeats.is_empty() and edit @repeats.get(parent_of(key)) is some(times) {
    times[times.size - 1].push(key[key.size - 1])
  }

  if edit @entries.get(key) is some(first) {
    @repeats.get_or_insert(key, []).push([])
    first.is_ambiguous = true
    if first.value is not none or entry.value is not none {
      if first.meaning is none { first.meaning = first.value }
      add_line(edit first.meaning, entry.own_meaning() else [])
      add_line(edit first.value, entry.value else [])
    }

    return
  }

  edit parent = @entries.get(parent_of(key)) else panic("a group is added before its members")
  parent.members.push(key)
  @entries[key] = entry
}

// This is done in place, since a name can be repeated on every line of a large file.
fn add_line(edit joined: Value, line: [u8]) {
  var lines = joined.take() else []
  lines.push('\n')
  lines.extend(line)
  joined = lines
}

// For a format in which a group's end is only known once its members have been read.
pub fn Document.end_group(edit self, key: Key, written: Span) {
  edit group = @entries.get(key) else panic("the group has been added")
  if group.is_ambiguous { return }

  group.written = written
  group.body = Span { from: group.body.from, end: written.end }
}

// For a table that's only written once some of its members have been.
pub fn Document.redefine(edit self, key: Key, take entry: Entry) {
  edit group = @entries.get(key) else panic("the group has been added")
  if not group.is_ambiguous { group = Entry { ..entry, members: group.members } }
}

// The last name of a key, as this text spells it.
pub fn Document.name(self, key: Key) -> List<u8> {
  if @entry(key).name is some(name) { copy name.of(@text) } else { copy key[key.size - 1] }
}

// All the names of a key, as this text spells them. In TOML, that's a header and a dotted name.
pub fn Document.spelling(self, key: Key) -> Key {
  entry = @entry(key)
  if entry.name is none { return key }
  if entry.form is :header { return [copy entry.body.of(@text)] }

  var names = @spelling(parent_of(key))
  if @entry(parent_of(key)).form is :plain | :header { return names + [@name(key)] }

  names[names.size - 1] += concat([".", @name(key)])
  names
}

// What's compared, where `value` is what's shown.
pub fn Document.meaning(self, key: Key) -> Value {
  joined = try @joined_meaning(key)
  times = @repeats.get(key) else return joined
  joined + meanings.list(times.map(names => meanings.list(names.sorted())))
}

fn Document.joined_meaning(self, key: Key) -> Value {
  entry = try @entries.get(key)
  if entry.meaning is none and not entry.is_group() { return entry.own_value() }
  if entry.meaning is some(meaning) and entry.members.is_empty() { return meaning }

  members = entry.members.map(member => {
    (copy member[member.size - 1], @meaning(member) else panic("a member has an entry"))
  })

  if entry.form is :listed { return meanings.list(members.map(member => member.1)) }

  // A name that's repeated can have both a value and members.
  (entry.meaning else []) + meanings.mapping(members)
}

// A group's value lists its members by name.
pub fn Document.value(self, key: Key) -> Value {
  entry = try @entries.get(key)
  if not entry.is_group() { return entry.own_value() }
  if entry.meaning is not none and entry.members.is_empty() { return List<u8>() }  // YAML's null
  if entry.form is :inline {
    return text_lines.with_plain_endings(entry.written.of(@text))
  }

  if entry.form is :listed {
    tables = entry.members.map(member => @value(member) else panic("a member has an entry"))
    return concat(["[", tables.join(", ".bytes), "]"])
  }

  members = entry.members.sorted().map(member => {
    concat([@name(member), ": ", @value(member) else panic("a member has an entry")])
  })

  concat(["\{", members.join(", ".bytes), "}"])
}

pub fn Document.has_group(self, key: Key) -> Bool {
  @entries.get(key) is some(entry) and entry.is_group()
}

// Whether the key names one place in this text, where a setting is or could be put.
pub fn Document.has_place_for(self, key: Key) -> Bool {
  every depth in 1..=key.size {
    match @entries.get(key[..depth]) {
      some(entry) => not entry.is_ambiguous and (depth == key.size or entry.is_group())
      none => true
    }
  }
}

// Whether it's a value, or a repeated group, whose members can't be told apart by their keys.
fn Document.is_compared_whole(self, key: Key) -> Bool {
  @entries.get(key) is some(entry) and (not entry.is_group() or @repeats.has(key))
}

// Whether `setting` is a value at or below `key` that means something else in the later version. It
// isn't one if it's only part of a value, in either.
pub spec fn is_change(before: Document, after: Document, key: Key, setting: Key) -> Bool {
  key.is_prefix_of(setting)
    and (before.is_compared_whole(setting) or after.is_compared_whole(setting))
    and before.meaning(setting) != after.meaning(setting)
    and every depth in key.size..setting.size {
      not before.is_compared_whole(setting[..depth])
        and not after.is_compared_whole(setting[..depth])
    }
}

// The keys of the settings that differ between two versions, in the order of the later one.
pub fn differences(before: Document, after: Document, key: Key = top) -> List<Key> {
  // Nothing is listed that means the same, and no value that means something else is missed.
  claim every listed in result { before.meaning(listed) != after.meaning(listed) }
  claim every setting: Key {
    if is_change(before, after, key, setting) { result.has(setting) }
  }

  members_before = before.entries.get(key)?.members else []
  members_after = after.entries.get(key)?.members else []
  members = members_after + members_before.filter(member => not after.entries.has(member))

  // A change further down is below one of the members.
  prove every setting: Key {
    if is_change(before, after, key, setting) and setting != key {
      members.has(setting[..key.size + 1])
        and is_change(before, after, setting[..key.size + 1], setting)
    }
  } by {
    is_listed(before, setting, key.size)
    is_listed(after, setting, key.size)
    prove setting[..key.size] == key
    prove setting[..key.size + 1][..key.size] == key
  }

  // An empty group that comes or goes is a change of its own, and so is a group that takes the
  // place of a value.
  if before.is_compared_whole(key) or after.is_compared_whole(key) or members.is_empty() {
    return if before.meaning(key) == after.meaning(key) { [] } else { [key] }
  }

  var found = List<Key>()
  for at, member in members {
    invariant every listed in found { before.meaning(listed) != after.meaning(listed) }
    invariant every done in members[..at] {
      every setting: Key {
        if is_change(before, after, done, setting) { found.has(setting) }
      }
    }

    found += differences(before, after, member)
  }

  found
}

// Each group above an entry lists the next one down.
proof fn is_listed(parsed: Document, key: Key, depth: Int) {
  require 0 <= depth < key.size
  decreases key.size - depth

  claim if parsed.entries.has(key) {
    parsed.entries.get(key[..depth]) is some(group) and group.members.has(key[..depth + 1])
  }

  if depth + 1 < key.size { is_listed(parsed, key, depth + 1) }
}
