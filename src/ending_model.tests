// Draws a script's line endings in each version. The model says by itself what's offered, and what
// each byte of the merge is.
import ./changes
import ./helpers { versions_of }
import ./merge

type Step = leave | change | remove | add_below

// A version's `Endings` can overrule these CRs.
data ScriptLine { step: Step, seeded_cr: Bool, session_cr: Bool, is_accepted: Bool }

type Endings = lf | crlf | as_drawn

fn Endings.of(self, has_cr: Bool) -> Str {
  if self is :crlf or (self is :as_drawn and has_cr) { "\r\n" } else { "\n" }
}

fn has_both(text: Str) -> Bool { 0 < text.count("\r\n") < text.count("\n") }

data Script { seeded: Endings, session: Endings, lines: [ScriptLine; 4] }

// The line at this index in both versions, and the one after it, which never changes.
fn Script.part(self, at: Int) -> (Text, Text, Text, Text) {
  line = @lines[at]
  ending = @session.of(line.session_cr)
  before = "run {at} a{@seeded.of(line.seeded_cr)}"
  after = match line.step {
    :leave => "run {at} a{ending}"
    :change => "run {at} b{ending}"
    :remove => ""
    :add_below => "run {at} a{@session.of(line.seeded_cr)}new{ending}"
  }

  (before, after, "wait for {at}{@seeded.of(false)}", "wait for {at}{@session.of(false)}")
}

fn Script.check(self) {
  parts = [0, 1, 2, 3].map(at => @part(at))
  seeded = parts.map(part => part.0 + part.2).join("")
  session = parts.map(part => part.1 + part.3).join("")
  versions = versions_of(seeded, session, seeded)
  items = changes.find("script", versions, 1).filter(item => item.churn is none)
  is_exact = has_both(seeded) or has_both(session)

  everything = merge.merged("script", versions, items)
  expect everything == (if is_exact { session } else { @relaid(session) }).bytes

  // Where the lines between have changed too, there's more than one way to pair them.
  if is_exact and parts[0].2 != parts[0].3 { return }

  accepted = items.filter(item => {
    number = item.key()[0].words().last()?.to_int() else panic("it names a line")
    @lines[number / 2].is_accepted
  })

  expected = [0, 1, 2, 3].map(at => {
    (before, after, fixed, _) = parts[at]
    taken = if is_exact { after } else { @relaid(after) }
    (if @lines[at].is_accepted { taken } else { before }) + fixed
  })

  expect merge.merged("script", versions, accepted) == expected.join("").bytes
}

fn Script.relaid(self, text: Str) -> Text {
  text.replace("\r\n", "\n").replace("\n", @seeded.of(false))
}

test "a CR is merged as the session has it, unless each version has one kind of ending" (
  scripts: [Script; 8],
) {
  for script in scripts { script.check() }
}
