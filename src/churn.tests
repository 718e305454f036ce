// An empty word stands for a setting that isn't there.
fn value(word: Str) -> Value {
  if word.is_empty() { none } else { copy word.bytes }
}

fn churn_of(seeded: Str, first: Str, second: Str, session: Str) -> Churn? {
  history = History {
    seeded: value(seeded),
    first_idle: value(first),
    second_idle: value(second),
    session: value(session),
  }

  history.churn()
}

test "what the program does by itself is churn" {
  expect churn_of("10:00", "10:01", "10:02", "10:30") == :unstable
  expect churn_of("", "id-a", "id-b", "id-c") == :unstable
  expect churn_of("5", "6", "6", "6") == :automatic
  expect churn_of("", "light", "light", "light") == :automatic
  expect churn_of("obsolete", "", "", "") == :automatic
  expect churn_of("monday", "friday", "friday", "saturday") == :overwritten
}

test "what somebody chose isn't churn" {
  expect churn_of("light", "light", "light", "dark") is none
  expect churn_of("light", "light", "light", "") is none
  expect churn_of("", "light", "light", "dark") is none

  // Some programs drop a setting for as long as it has its default value.
  expect churn_of("light", "", "", "dark") is none

  // Others write it back in their own style.
  expect churn_of("'Light'", "light", "light", "dark") is none
  expect churn_of("12", "12.0", "12.0", "14.0") is none
}
