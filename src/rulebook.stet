// The user's own rules for what's churn, which are kept in a file at the top of the collection.
import error
import system
import ./collection { Collection }
import ./display
import ./items { Item }
import ./patterns { Pattern, Symbol }

pub const file_name = ".tryhome-rules"

pub type Verdict = churn | offer

// `files` has a pattern for each name in a path, so no star matches a slash.
pub data Rule { verdict: Verdict, files: List<Pattern>, settings: Pattern? }

// Returns none if the line isn't a rule.
pub fn Rule.parse(line: Str) -> Rule? {
  (word, rest) = line.cut(' ')
  verdict = try Verdict.from_name(word)
  symbols = try patterns.symbols_of(try rest)
  separator = find_separator(symbols)
  files = symbols[..separator else symbols.size]
  if files.is_empty() { return none }

  Rule {
    verdict,
    files: files.split_where(symbol => symbol.char() == '/').map(name => Pattern(name)),
    settings: separator.map(at => Pattern(symbols[at + 2..])),
  }
}

fn find_separator(symbols: [Symbol]) -> Size? {
  for at in 1..symbols.size {
    if symbols[at - 1] is :bare(':') and symbols[at] is :bare(' ') { return at - 1 }
  }

  none
}

// What rules see of an item, which is as `list` shows it.
pub data Subject { path: List<Text>, part: Part }

pub type Part =
  | whole
  | setting(name: Text)
  | lines(List<Text>)  // those that it removes or adds, less indentation and blank ones

fn Subject.new(path: Str, take part: Part) -> Subject {
  Subject { path: display.safe(path).split('/').map(name => Text(name)), part }
}

pub fn Subject.of(item: Item) -> Subject { Subject(item.path, part_of(item)) }

fn part_of(item: Item) -> Part {
  match item.change {
    :file(_) => :whole
    :setting(changed) => :setting(display.setting_name(changed.name))
    :lines(changed) => {
      text = concat([changed.seeded else [], "\n", changed.session else []])
      lines = text.split('\n').filter(line => not line.trim().is_empty())
      :lines(lines.map(line => Text(display.shown(line).trim_start())))
    }
  }
}

pub fn Rule.matches(self, subject: Subject) -> Bool {
  // A pattern for settings never matches a file that's taken whole.
  claim if @settings is not none and subject.part is :whole { not result }

  // Matching a folder covers everything in it.
  covers_file = @files.size <= subject.path.size
    and every at, pattern in @files { pattern.matches(subject.path[at]) }
  if not covers_file { return false }

  settings = @settings else return true
  match subject.part {
    :whole => false
    :setting(name) => settings.matches(name)
    :lines(lines) => {
      unindented = Pattern { ..settings, start: settings.start.trim_start() }
      not lines.is_empty() and lines.all(line => unindented.matches(line))
    }
  }
}

// The rule on each line of the file. A blank line or a comment has none.
pub data Rulebook { lines: List<Rule?> = [] }

// A missing file means no rules.
pub fn Rulebook.load(originals: Collection) -> Rulebook {
  Rulebook.parse(originals.read(file_name) else [])
}

pub fn Rulebook.parse(text: [u8]) -> Rulebook {
  var book = Rulebook {}
  for at, line in text.utf8_lossy().lines() {
    rule = Rule.parse(line)
    if rule is none and not line.is_blank() and not line.starts_with("#") {
      place = system.unquoted_line("{file_name}:{at + 1}")
      fail error.other("{place}: a rule is churn or offer, a space, and FILES or FILES: SETTINGS")
    }

    book.lines.push(rule)
  }

  book
}

// The rule that decides, and the number of its line.
pub fn Rulebook.last_match(self, subject: Subject) -> (Rule, Size)? {
  at = try @lines.find_last_where(line => line is some(rule) and rule.matches(subject))
  (try @lines[at], at + 1)
}

pub fn Rulebook.offers_whole(self, path: Str) -> Bool {
  @last_match(Subject(path, :whole)) is some((rule, _)) and rule.verdict is :offer
}

pub fn Rulebook.judged(self, take item: Item) -> Item {
  // Rules only decide whether an item is churn, and can't offer one that's only layout.
  claim result == Item { ..old item, churn: result.churn }
  claim if (old item).churn is :layout { result.churn is not none }

  // The last one that matches decides, and an item that none matches stays as it is.
  claim every at, line in @lines {
    if line is some(rule)
        and rule.matches(Subject.of(old item))
        and (every later in at + 1..@lines.size {
          @lines[later] is not some(other) or not other.matches(Subject.of(old item))
        }) {
      match rule.verdict {
        :churn => result.churn is some(:rule(number)) and number == at + 1
        :offer => result.churn is none or (old item).churn is :layout
      }
    }
  }

  claim result == old item
    or any line in @lines { line is some(rule) and rule.matches(Subject.of(old item)) }

  if @lines.is_empty() { return item }

  match @last_match(Subject.of(item)) {
    some((rule, line)) if rule.verdict is :churn => Item { ..item, churn: :rule(line) }
    some(_) if item.churn is not :layout => Item { ..item, churn: none }
    else => item
  }
}
