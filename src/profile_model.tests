// Draws files that pass for INI or `name value`, but whose order and # lines can matter. The model
// runs each as a shell would, to see what it sets.
import ./changes
import ./helpers { merged_text, versions_of }

table Style | path: Str  | prefix: Str | separator: Str {
  profile   | ".profile" | "export "   | "="
  ini       | "a.ini"    | ""          | " = "
  conf      | "a.conf"   | ""          | " = "
  sigils    | "b.conf"   | "$"         | " = "
  spaced    | "c.conf"   | ""          | " "
}

// Each name begins the next. The last is never set, like HOME.
const variables: List<Text> = ["V", "V_", "V_1", "V_1x"]

type Variable = Int where 0 <= it < 4

data Setting { rank: u8, word: Bool, uses: Variable?, has_braces: Bool }

// The lines that begin as a comment does, but aren't one.
table Word | text: Str {
  include  | "#include"
  define   | "#define"
  undef    | "#undef"
}

data Directives { interpreter: Bool?, last: (Word, Bool)? }

data Version { settings: [Setting?; 3], directives: Directives, comment: Bool? }

fn Version.in_order(self) -> List<(Int, Setting)> {
  [0, 1, 2].filter_map(at => { (at, try @settings[at]) }).sorted_by(each => each.1.rank)
}

fn Version.text(self, style: Style) -> Text {
  lines = @in_order().map(((at, setting)) => {
    used = match setting.uses {
      none => ""
      some(other) if setting.has_braces => "$\{{variables[other]}}x"
      some(other) => "${variables[other]}/"
    }

    "{style.prefix}{variables[at]}{style.separator}{used}{setting.word}\n"
  })

  (@directives.interpreter.map(name => "#!/bin/{name}\n") else "")
    + (@comment.map(name => "# include {name}\n#!{name}\n") else "")
    + lines.join("")
    + (@directives.last.map(((word, name)) => "{word.text} {name}\n") else "")
}

fn Version.uses_another(self) -> Bool {
  @in_order().any(((at, setting)) => {
    setting.uses is some(other) and other != at and @in_order().any(each => each.0 == other)
  })
}

fn Version.order_shared_with(self, other: Version) -> List<Int> {
  @in_order().map(each => each.0).filter(at => other.settings[at] is not none)
}

// The variables that the text sets, and its directives.
fn effect(text: Str, style: Style) -> (Map<Text, Text>, List<Text>) {
  var values = Map<Text, Text>()
  for line in text.lines() {
    if line.starts_with("#") { continue }

    (name, some(written)) =
      line.trim_prefix(style.prefix).cut_text(style.separator) else panic("it's a setting")
    var value = Text(written)
    for variable in variables {
      known = values.get(variable) else ""
      value = value.replace("$\{{variable}}", known).replace("${variable}/", "{known}/")
    }

    values[name] = value
  }

  directives = text.lines().filter(line => {
    line.starts_with("#!/") or Word.all.any(word => line.starts_with(word.text))
  })

  (values, directives.map(line => Text(line)))
}

data Trial { style: Style, seeded: Version, session: Version, keeps_directives: Bool }

fn Trial.check(self) {
  (style, seeded) = (@style, @seeded)
  session = if @keeps_directives {
    Version { ..@session, directives: seeded.directives }
  } else {
    @session
  }

  (before, after) = (seeded.text(style), session.text(style))
  versions = versions_of(before, after, before)
  items = changes.find(style.path, versions, 1)

  // What `merge --all` takes has to do what the session's file did.
  merged = if items.all(item => item.churn is none) {
    merged_text(style.path, versions, items)
  } else {
    before
  }

  expect effect(merged, style) == effect(after, style)

  // With no setting, there's nothing to say that a # begins a comment.
  has_settings = not seeded.in_order().is_empty() or not session.in_order().is_empty()
  expect has_settings or merged == after

  // Every other such file is still compared by name.
  is_reordered = seeded.order_shared_with(session) != session.order_shared_with(seeded)
  expect items.any(item => item.key() is [name] and not name.contains("V"))
    == (session.directives != seeded.directives
      or (not has_settings and before != after)
      or (is_reordered and (seeded.uses_another() or session.uses_another())))
}

test "a merge of everything sets and includes what the session's file did" (trials: [Trial; 8]) {
  for trial in trials { trial.check() }
}
