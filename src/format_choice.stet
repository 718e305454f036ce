// Chooses how a file is compared: by name, by lines or as a whole.
import ./by_lines/shapes
import ./document { Document }
import ./formats { Contents, Format, is_text }
import ./ini
import ./ini_lookalikes
import ./names
import ./text_lines { Cr }
import ./yaml

// Every reason for comparing a text file by lines. `method_for` looks for them in this order.
type Reason =
  | ssh_hosts       // It's in .ssh, where a Host or Match line changes what those below it mean.
  | unknown_syntax  // None of the formats that its name allows can read both versions.
  | no_setting      // Neither version has a setting, so what passes for a comment may be a color.
  | directive       // It passes for INI, but a line such as #include or #! has changed.
  | order           // It passes for INI, but was reordered while one setting uses another.
  | repeated_name   // A change is under a name that occurs twice, or in a TOML [[table]].

type Method = by_name(Format) | by_lines(Reason)

// Returns none for a file that can only be taken whole, as it's binary or was removed. The original
// has no say, so editing it doesn't change how the items are numbered.
pub fn choose(path: Str, seeded: Contents, session: Contents) -> Format? {
  if session is none or not is_text(seeded) or not is_text(session) { return none }

  match method_for(path, seeded, session) {
    :by_name(format) => format
    :by_lines(:ssh_hosts) => :lines(cr_in(seeded, session), :ssh)
    :by_lines(_) if needs_last_break(path, seeded, session) => none
    :by_lines(_) => :lines(cr_in(seeded, session), :guessed)
  }
}

fn method_for(path: Str, seeded: Contents, session: Contents) -> Method {
  if has_ssh_hosts(path, seeded, session) { return :by_lines(:ssh_hosts) }

  var reason = Reason.unknown_syntax
  for candidate in formats.candidates(path) {
    format = with_hash_rule(candidate, seeded, session)
    before = format.parse(seeded, seeded) else continue
    after = format.parse(session, seeded) else continue
    if has_no_setting(path, format, before) and has_no_setting(path, format, after) {
      return :by_lines(:no_setting)
    }

    if ini_lookalikes.changes_directive(format, before, after) { return :by_lines(:directive) }
    if ini_lookalikes.reorders_uses(format, before, after) { return :by_lines(:order) }
    if not changes_repeated_name(before, after) { return :by_name(format) }

    // The next format may find other names, as `name value` does in `k=1 x` and `k=2 y`.
    reason = :repeated_name
  }

  :by_lines(reason)
}

fn has_ssh_hosts(path: Str, seeded: Contents, session: Contents) -> Bool {
  names.folders_above(path).any(folder => names.file_name(folder) == ".ssh")
    and [seeded, session].any(text => has_ssh_header(text else []))
}

fn has_ssh_header(text: [u8]) -> Bool {
  text_lines.split(text).any(line => shapes.is_ssh_header(line.whole.of(text)))
}

// Whether this version has nothing to show that it's in the format, and nor has the file's name.
fn has_no_setting(path: Str, format: Format, parsed: Document) -> Bool {
  match format {
    :json | :json_list =>
      parsed.text.trim().is_empty() and formats.extension(path)[..] is not ("json" | "jsonc")
    :ini(dialect, _) => dialect is not :git and parsed.entries.all((_, entry) => entry.is_group())
    :yaml | :toml | :lines(_, _) => false
  }
}

fn changes_repeated_name(before: Document, after: Document) -> Bool {
  document.differences(before, after)
    .any(key => not before.has_place_for(key) or not after.has_place_for(key))
}

// In INI, a # after a value is part of it if the session has written a new one there.
fn with_hash_rule(candidate: Format, seeded: Contents, session: Contents) -> Format {
  match candidate {
    :ini(dialect, _) if ini.has_new_remark(seeded else [], session else [], dialect) =>
      :ini(dialect, :value)
    else => candidate
  }
}

// Lines are compared and merged without their breaks, but in YAML the last one's can be in a value.
fn needs_last_break(path: Str, seeded: Contents, session: Contents) -> Bool {
  formats.is_yaml(path) and [seeded, session].any(text => yaml.ends_in_block(text else []))
}

fn cr_in(seeded: Contents, session: Contents) -> Cr {
  // A CR at the very end of a file of LF lines is no ending either.
  is_mixed = [seeded, session].any(text => {
    text_lines.has_both_endings(formats.with_last_line_ended(text else [], :ending))
  })

  if is_mixed { :content } else { :ending }
}
