// Makes a rule for an item, and adds it to the user's rules.
import ./collection { Collection }
import ./display
import ./formats
import ./items { Item }
import ./patterns { Pattern }
import ./rulebook { Rule, Rulebook, Subject, Verdict }
import ./session { Session }

// What a mark's rule names: the item's file and any setting that it has, or the file alone.
pub type Scope = item | file

// Why no rule can name just this, if that's so.
pub fn obstacle(item: Item, scope: Scope) -> Str? {
  if not is_shown_as_it_is(item.path) { return "its file's name has a control character" }
  if scope is :file { return none }

  match item.change {
    :lines(_) => "its file is compared by lines, so it needs --file"
    :setting(part) if not part.name.all(name => is_shown_as_it_is(name)) =>
      "its name has a control character"
    :setting(_) | :file(_) => none
  }
}

// Rules match names as they're shown, so one for any other name would match its lookalikes too.
fn is_shown_as_it_is(name: [u8]) -> Bool { display.safe(name.utf8_lossy()).bytes == name }

// A rule as it's to be written and as it's read, and the item that it's for.
pub type Mark { line: Text, rule: Rule, subject: Subject }

pub fn Mark.new(verdict: Verdict, item: Item, scope: Scope) -> Mark {
  require obstacle(item, scope) is none

  // Its line reads back as its rule, which matches the item's names and no others.
  claim Rule.parse(result.line) == result.rule and result.rule.verdict == verdict
  claim every other: Subject {
    if other.part is not :lines(_) or scope is :file or item.change is :file(_) {
      result.rule.matches(other) == has_names_of(other, Subject.of(item), scope)
    }
  }

  // A setting's name also matches lines that spell it, but only in that file.
  claim every other: Subject {
    if result.rule.matches(other) { has_names_of(other, Subject.of(item), :file) }
  }

  subject = Subject.of(item)
  var rule = Rule {
    verdict,
    files: subject.path.map(name => Pattern { start: name }),
    settings: none,
  }

  var line = "{verdict.name} {patterns.escaped(item.path).replace(": ", `\: `)}"
  if scope is :item and subject.part is :setting(name) {
    rule.settings = Pattern { start: name }
    line.add(": {patterns.escaped(name)}")
  }

  if Rule.parse(line) != rule { panic("an escaped name reads back as itself") }

  Mark { line, rule, subject }
}

// Whether `other` has the marked item's file, and its setting unless the file alone is named. A
// file's name also covers a folder that takes its place.
spec fn has_names_of(other: Subject, marked: Subject, scope: Scope) -> Bool {
  marked.path.is_prefix_of(other.path)
    and (scope is :file or marked.part is :whole or other.part == marked.part)
}

pub fn cover(marks: [Mark], item: Item) -> Bool {
  if marks.is_empty() { return false }

  subject = Subject.of(item)
  marks.any(mark => mark.rule.matches(subject))
}

// Adds the marks to the rules as they are now, which may have been edited while the user was
// deciding. Returns the lines that it added.
pub fn save(opened: Session, marks: [Mark]) -> List<Text> {
  // It only writes the rules, and all that they were last seen to hold stays at their start.
  claim before Collection.replace(_, name, had, contents, _, _) {
    name == ".tryhome-rules" and (had else []).is_prefix_of(contents)
  }

  if marks.is_empty() { return [] }

  originals = opened.collection()
  seen = originals.read(rulebook.file_name)
  (text, added) = extended(seen else [], marks)
  if not added.is_empty() {
    _ = originals.replace(rulebook.file_name, seen, text, new_mode: 0o666, withdrawn: 0)
  }

  originals.sync(rulebook.file_name)
  added
}

// Returns the new text of the rules, and the lines that it has gained.
fn extended(written: [u8], marks: [Mark]) -> (List<u8>, List<Text>) {
  var text = formats.with_last_line_ended(written, :ending)
  var book = Rulebook.parse(text), added = List<Text>()
  ending = formats.line_ending(written, :ending)
  for mark in marks {
    if book.last_match(mark.subject) is some((rule, _)) and rule == mark.rule { continue }

    book.lines.push(mark.rule)
    text.extend("{mark.line}{ending}")
    added.push(mark.line)
  }

  (text, added)
}
