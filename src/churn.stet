// Tells from the idle runs whether a change is one that the program makes by itself.
import ./document { Value }

// Why a change is taken for something that the program did by itself.
pub type Churn = unstable | automatic | overwritten | layout | cache | made_up | rule(line: Size)

pub fn Churn.explanation(self) -> Text {
  match self {
    :unstable => "differs between the idle runs"
    :automatic => "the idle runs did the same"
    :overwritten => "the idle runs overwrite it"
    :layout => "only comments or layout changed"
    :cache => "a cache, a log or a history"
    :made_up => "the idle runs made up names like it"
    :rule(line) => "your rule on line {line}"
  }
}

// The meanings of what the user had, what each idle run left, and what the real session left.
pub data History { seeded: Value, first_idle: Value, second_idle: Value, session: Value }

// Returns none if the session's change seems to be somebody's choice.
pub fn History.churn(self) -> Churn? {
  require @session != @seeded

  // A setting that both idle runs left alone is never churn.
  claim if @first_idle == @seeded and @second_idle == @seeded { result is none }

  // Nor is one that was changed away from a default which the program fills in.
  claim if @seeded is none and @first_idle == @second_idle and @session != @first_idle {
    result is none
  }

  // A value that varies by itself, or that an idle run also reached, always is.
  claim if @first_idle != @second_idle or @session == @first_idle or @session == @second_idle {
    result is not none
  }

  if @first_idle != @second_idle { return :unstable }
  if @session == @first_idle { return :automatic }
  if @seeded is some(before) and @first_idle is some(after) and not is_respelled(before, after) {
    return :overwritten
  }

  none
}

// Many programs write every setting back in a style of their own, as with 'Dark' for "dark".
fn is_respelled(before: [u8], after: [u8]) -> Bool {
  before == after
    or without_style(before) == without_style(after)
    or (before.to_float() is some(number) and after.to_float() == number)
}

const style_marks = ascii_set("\"', \t\r\n")

fn without_style(value: [u8]) -> List<u8> {
  value.lower_ascii().filter(byte => not style_marks.has(byte))
}
