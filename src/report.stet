// Words a survey for the user. Names and values come from the program, so they're made safe to
// show.
import ./caches
import ./display { safe, setting_name, shown }
import ./document { Value }
import ./items { FileChange, Item, Part, Standing }
import ./merge_back { Outcome }
import ./survey { Survey }

pub table Section | heading: Str {
  changes         | "Changes"
  conflicts       | "Conflicts"
  present         | "Already in the originals"
  churn           | "Churn, which is only merged if you ask for it by number"
}

pub fn section_of(item: Item) -> Section {
  match item.standing {
    :present => :present
    _ if item.churn is not none => :churn
    :clean => :changes
    :conflict | :blocked(_) => :conflicts
  }
}

// Unless it `is_verbose`, a cache folder with many files gets one line, and long churn is cut
// short.
pub fn listing(found: Survey, is_verbose: Bool = false) -> Text {
  if found.is_empty() { return "Nothing changed.\n" }

  var parts = List<Text>()
  for section in Section.all {
    items = found.items.filter(item => section_of(item) == section)
    if items.is_empty() { continue }

    lines = items
      .chunks_by(item => folded_into(item, found.state_folders))
      .map(run => describe_run(run, found.state_folders, is_verbose))
    parts.push("{section.heading}:\n{lines.join("")}")
  }

  if not found.skipped.is_empty() {
    lines = found.skipped.map((name, skip) => "      {safe(name)}: {skip.explanation}\n")
    parts.push("Not compared:\n{lines.join("")}")
  }

  parts.join("\n")
}

// The folder whose one line can stand for this item. What a rule offers is always listed in full.
fn folded_into(item: Item, state_folders: [Text]) -> Text? {
  if item.churn is none { none } else { caches.folder_of(item.path, state_folders) }
}

const longest_unfolded = 3

fn describe_run(items: [Item], state_folders: [Text], is_verbose: Bool) -> Text {
  if not is_verbose
      and items.size > longest_unfolded
      and folded_into(items[0], state_folders) is some(folder) {
    numbers = "{items[0].number}-{items[items.size - 1].number}"
    return "{numbers.pad_start(4)}  {safe(folder)}/: {items.size} files (list --verbose names them)\n"
  }

  items
    .map(item => if is_verbose or item.churn is none { describe(item) } else { briefly(item) })
    .join("")
}

const brief_lines = 8

// A state file that's rewritten on every run would otherwise fill the screen.
fn briefly(item: Item) -> Text {
  whole = describe(item)
  lines = whole.lines()
  if lines.size <= brief_lines + 1 { return whole }

  left = lines.size - brief_lines
  "{lines[..brief_lines].join("\n")}\n{" ".repeat(14)}({left} more lines, which list --verbose shows)\n"
}

pub fn summary(outcome: Outcome) -> Text {
  setbacks =
    outcome.setbacks.map(each => "Couldn't merge into {safe(each.name)}: {safe(each.reason)}.\n")
  restricted = outcome.restricted.map(((name, mode)) => {
    "Restricted {safe(name)} to mode {mode.to_radix(8, 3)}.\n"
  })

  copies = outcome.copies.map((_, name) => "Saved {safe(name)}.\n")
  "{(setbacks + restricted + copies).join("")}Merged {outcome.merged.with_noun("change", "changes")}.\n"
}

pub fn added_rules(lines: [Text]) -> Text { lines.map(line => "Added: {line}\n").join("") }

// Values that are short enough go on the item's own line.
const longest_inline = 60

pub fn describe(item: Item) -> Text {
  title = "{"{item.number}".pad_start(4)}  {safe(item.path)}"
  churn = if item.churn is some(cause) { " ({cause.explanation()})" } else { "" }
  (headline, below) = match item.change {
    :file(change) => (describe_file(change, item.standing), "")
    :setting(part) | :lines(part) => describe_part(part, item.standing)
  }

  "{title}: {headline}{churn}\n{below}"
}

const differs = "the original differs"

fn describe_file(change: FileChange, standing: Standing) -> Text {
  what = match change {
    :added(file) => "new file of {file.size.with_noun("byte", "bytes")}"
    :changed(file) => "file changed, now {file.size.with_noun("byte", "bytes")}"
    :removed(_) => "file removed"
  }

  conflict = if change is :removed(some(link)) {
    "it's behind the link {safe(link)}"
  } else {
    differs
  }

  what + objection(standing, conflict)
}

// Returns what goes on the item's own line, and any lines below that.
fn describe_part(part: Part, standing: Standing) -> (Text, Text) {
  name = setting_name(part.name)
  original: Value = match part.original {
    :value(value) => value
    :comments(text) => text
  }

  if is_inline(part.seeded) and is_inline(part.session) and is_inline(original) {
    conflict = objection(standing, "the original has {inline(original)}")
    return ("{name}: {inline(part.seeded)} -> {inline(part.session)}{conflict}", "")
  }

  yours = if standing is :conflict { block("yours", original) } else { "" }
  (
    name + objection(standing, differs),
    block("was", part.seeded) + block("now", part.session) + yours,
  )
}

fn objection(standing: Standing, conflict: Str) -> Text {
  match standing {
    :clean | :present => ""
    :conflict => ", but {conflict}"
    :blocked(reason) => ", but {safe(reason)}"
  }
}

fn is_inline(value: Value) -> Bool {
  value is not some(text) or (text.size <= longest_inline and not text.has('\n'))
}

fn inline(value: Value) -> Text {
  text = value else return "(nothing)"
  if text.is_empty() { "(blank)" } else { shown(text) }
}

fn block(label: Str, value: Value) -> Text {
  margin = "{label.pad_start(11)} | "
  text = value else return "{margin}(nothing)\n"
  text.split('\n').map(line => "{margin}{shown(line)}\n").join("")
}
