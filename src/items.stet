// What the user decides about: an item for each change, how it stands against the original, and
// which items a request accepts.
import ./churn { Churn }
import ./document { Key, Value, top }

// How a change stands against the original as it is now. It's `blocked` if the original can't take
// it at all, for the reason given.
pub type Standing = clean | present | conflict | blocked(Text)

pub fn Standing.of(seeded: Value, session: Value, original: Value) -> Standing {
  require session != seeded

  claim (result is :clean) == (original == seeded)
  claim (result is :present) == (original == session)
  claim (result is :conflict) == (original != seeded and original != session)

  if original == session { :present } else if original == seeded { :clean } else { :conflict }
}

// One thing that the session changed, which can be accepted by itself.
pub data Item {
  number: Size,
  path: Text,
  change: Change,

  // What the original had here when the item was made: a value's meaning, or a file's fingerprint.
  // Two values that differ can be shown alike.
  original_meaning: Value,

  churn: Churn?,
  standing: Standing,
}

pub type Change =
  | setting(Part)     // in a file that's compared by name
  | lines(Part)       // a line, or the lines that were added in one place
  | file(FileChange)  // all of a file

// A change inside a file. Apart from the key, it's all as the files spell it.
pub data Part { key: Key, name: Key, seeded: Value, session: Value, original: InOriginal }
  where not key.is_empty()

// What the user is shown of the original: its value, or else the comments that they've added to it
// and that the change would take away.
pub type InOriginal = value(Value) | comments(List<u8>)

pub type FileChange =
  | added(Summary)
  | changed(Summary)
  | removed(link: Text?)  // with the first linked folder that the original is behind

// Stands for the session's file, so that an item needn't hold all of it. With the fingerprint, two
// items are only equal if their files are.
pub data Summary { size: Size, fingerprint: Value }

// Returns none for a whole file.
pub fn Item.part(self) -> read Part? {
  match @change {
    :setting(part) | :lines(part) => part
    :file(_) => none
  }
}

// Where it is in its file, which is `top` for all of it.
pub fn Item.key(self) -> Key { @part()?.key else top }

// What the user has asked to merge.
pub data Request { all: Bool = false, numbers: Set<Int> = Set(), overwrites: Bool = false }

pub fn Request.accepts(self, item: Item) -> Bool {
  // Nothing is accepted unasked, and churn and conflicts only by their own numbers.
  claim if result { @all or @numbers.has(item.number) }
  claim if result and item.churn is not none { @numbers.has(item.number) }
  claim if result and item.standing is not :clean {
    item.standing is :conflict and @overwrites and @numbers.has(item.number)
  }

  // An ordinary change that's asked for is never refused.
  claim if item.standing is :clean and (@numbers.has(item.number) or @all and item.churn is none) {
    result
  }

  match item.standing {
    :clean => @asks_for(item)
    :conflict => @overwrites and @numbers.has(item.number)
    :present | :blocked(_) => false
  }
}

pub fn Request.asks_for(self, item: Item) -> Bool {
  @numbers.has(item.number) or (@all and item.churn is none)
}
