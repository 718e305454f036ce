// What the user decides about: an item for each change, how it stands against the original, and
// which items a request accepts.
import ./churn { Churn }
import ./document { Value }

// How a change stands against the original as it is now. It's `blocked` if the original can't take
// it at all, for the reason given.
pub type Standing = clean | present | conflict | blocked(Text)

pub fn Standing.of(seeded: Value, session: Value, original: Value) -> Standing {
  require session != seeded

  claim (result is :clean) == (original == seeded)
  claim (result is :present) == (original == session)
  claim (result is :conflict) == (original != seeded and original != session)

  if original == session { :present } else if original == seeded { :clean } else { :conflict }
}

// One thing that the session changed, which can be accepted by itself.
pub data Item {
  number: Size,
  path: Text,
  key: List<List<u8>>,  // empty for a whole file
  is_by_lines: Bool = false,

  // The key and the values, as the files spell them.
  name: List<List<u8>>,
  seeded: Value,
  session: Value,
  original: Value,

  // What the original's value means. Two values that differ can be shown alike.
  original_meaning: Value,

  churn: Churn?,
  standing: Standing,
  link: Text? = none,  // for a file that's removed, the first linked folder that it's behind
}

// What the user has asked to merge.
pub data Request { all: Bool = false, numbers: Set<Int> = Set(), overwrites: Bool = false }

pub fn Request.accepts(self, item: Item) -> Bool {
  // Nothing is accepted unasked, and churn and conflicts only by their own numbers.
  claim if result { @all or @numbers.has(item.number) }
  claim if result and item.churn is not none { @numbers.has(item.number) }
  claim if result and item.standing is not :clean {
    item.standing is :conflict and @overwrites and @numbers.has(item.number)
  }

  // An ordinary change that's asked for is never refused.
  claim if item.standing is :clean and (@numbers.has(item.number) or @all and item.churn is none) {
    result
  }

  match item.standing {
    :clean => @asks_for(item)
    :conflict => @overwrites and @numbers.has(item.number)
    :present | :blocked(_) => false
  }
}

pub fn Request.asks_for(self, item: Item) -> Bool {
  @numbers.has(item.number) or (@all and item.churn is none)
}
