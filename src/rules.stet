// The decisions about one setting, made from the values that it has in each version of its file.

// A setting's value in one version of a file, or none if that version doesn't have the setting.
pub type Value = List<u8>?

// Why a change is taken for something that the program did by itself.
pub type Churn = unstable | automatic | overwritten | layout | cache | made_up | rule(line: Size)

pub fn Churn.explanation(self) -> Text {
  match self {
    :unstable => "differs between the idle runs"
    :automatic => "the idle runs did the same"
    :overwritten => "the idle runs overwrite it"
    :layout => "only comments or layout changed"
    :cache => "a cache, a log or a history"
    :made_up => "the idle runs made up names like it"
    :rule(line) => "your rule on line {line}"
  }
}

// The meanings of what the user had, what each idle run left, and what the real session left.
pub data History { seeded: Value, first_idle: Value, second_idle: Value, session: Value }

// Returns none if the session's change seems to be somebody's choice.
pub fn History.churn(self) -> Churn? {
  require @session != @seeded

  // A setting that both idle runs left alone is never churn.
  claim if @first_idle == @seeded and @second_idle == @seeded { result is none }

  // Nor is one that was changed away from a default which the program fills in.
  claim if @seeded is none and @first_idle == @second_idle and @session != @first_idle {
    result is none
  }

  // A value that varies by itself, or that an idle run also reached, always is.
  claim if @first_idle != @second_idle or @session == @first_idle or @session == @second_idle {
    result is not none
  }

  if @first_idle != @second_idle { return :unstable }
  if @session == @first_idle { return :automatic }
  if @seeded is some(before) and @first_idle is some(after) and not is_respelled(before, after) {
    return :overwritten
  }

  none
}

// Many programs write every setting back in a style of their own, as with 'Dark' for "dark".
fn is_respelled(before: [u8], after: [u8]) -> Bool {
  before == after
    or without_style(before) == without_style(after)
    or (before.to_float() is some(number) and after.to_float() == number)
}

const style_marks = ascii_set("\"', \t\r\n")

fn without_style(value: [u8]) -> List<u8> {
  value.lower_ascii().filter(byte => not style_marks.has(byte))
}

// How a change stands against the original as it is now. It's `blocked` if the original can't take
// it at all, for the reason given.
pub type Standing = clean | present | conflict | blocked(Text)

pub fn standing(seeded: Value, session: Value, original: Value) -> Standing {
  require session != seeded

  claim (result is :clean) == (original == seeded)
  claim (result is :present) == (original == session)
  claim (result is :conflict) == (original != seeded and original != session)

  if original == session { :present } else if original == seeded { :clean } else { :conflict }
}

// One thing that the session changed, which can be accepted by itself.
pub data Item {
  number: Size,
  path: Text,
  key: List<List<u8>>,  // empty for a whole file
  is_by_lines: Bool = false,

  // The key and the values, as the files spell them.
  name: List<List<u8>>,
  seeded: Value,
  session: Value,
  original: Value,

  // What the original's value means. Two values that differ can be shown alike.
  original_meaning: Value,

  churn: Churn?,
  standing: Standing,
  link: Text? = none,  // for a file that's removed, the first linked folder that it's behind
}

// What the user has asked to merge.
pub data Request { all: Bool = false, numbers: Set<Int> = Set(), overwrites: Bool = false }

pub fn Request.accepts(self, item: Item) -> Bool {
  // Nothing is accepted unasked, and churn and conflicts only by their own numbers.
  claim if result { @all or @numbers.has(item.number) }
  claim if result and item.churn is not none { @numbers.has(item.number) }
  claim if result and item.standing is not :clean {
    item.standing is :conflict and @overwrites and @numbers.has(item.number)
  }

  // An ordinary change that's asked for is never refused.
  claim if item.standing is :clean and (@numbers.has(item.number) or @all and item.churn is none) {
    result
  }

  match item.standing {
    :clean => @asks_for(item)
    :conflict => @overwrites and @numbers.has(item.number)
    :present | :blocked(_) => false
  }
}

pub fn Request.asks_for(self, item: Item) -> Bool {
  @numbers.has(item.number) or (@all and item.churn is none)
}
