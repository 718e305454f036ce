// Chooses how a file is compared, and reads its versions that way.
import ./document { Document }
import ./ini
import ./ini_lookalikes
import ./jsonc
import ./names
import ./by_lines/plain_lines
import ./text_lines { Cr }
import ./toml
import ./yaml
import ./by_lines/shapes { Layout }

// A file's bytes, or none if there's no such file.
pub type Contents = List<u8>?

pub type Format = json | json_list | yaml | toml | ini(ini.Dialect, ini.Hash) | lines(Cr, Layout)

pub fn Format.cr(self) -> Cr {
  if self is :lines(cr, _) { cr } else { :ending }
}

pub fn is_text(contents: Contents) -> Bool { not (contents else []).has(0) }

// In lower case. A name with no dot, such as config, is its own extension.
pub fn extension(path: Str) -> Text {
  claim if path.ends_with(".json") { result == "json" }
  claim if path.ends_with(".toml") { result == "toml" }

  name = names.file_name(path).lower_ascii()
  name.cut_last('.').1 else name[..]
}

fn is_gits(path: Str) -> Bool {
  name = names.file_name(path)
  name.starts_with(".gitconfig")
    or name.ends_with("gitconfig")
    or ["/git/config", "/.git/config"].any(ending => "/{path}".ends_with(ending))
}

fn candidates(path: Str) -> List<Format> {
  match extension(path)[..] {
    "json" | "jsonc" => [:json, :json_list]
    "yaml" | "yml" => [:yaml]
    "toml" => [:toml]
    "ini" => [:json, :ini(:plain, :comment)]
    _ if is_gits(path) => [:ini(:git, :comment)]
    "conf" | "cfg" | "config" => [
      :json,
      :json_list,
      :ini(:plain, :comment),
      :ini(:spaced, :comment),
    ]
    else => [:json, :json_list, :ini(:plain, :comment)]
  }
}

pub fn is_yaml(path: Str) -> Bool { candidates(path) is [:yaml] }

// Returns none for a file that can only be taken whole, as it's binary or was removed. The original
// has no say, so editing it doesn't change how the items are numbered.
pub fn choose(path: Str, seeded: Contents, session: Contents) -> Format? {
  if session is none or not is_text(seeded) or not is_text(session) { return none }

  if names.folders_above(path).any(folder => names.file_name(folder) == ".ssh")
      and [seeded, session].any(text => has_ssh_header(text else [])) {
    return :lines(cr_in(seeded, session), :ssh)
  }

  for candidate in candidates(path) {
    format: Format = match candidate {
      :ini(dialect, _) if ini.has_new_remark(seeded else [], session else [], dialect) =>
        :ini(dialect, :value)
      else => candidate
    }

    before = format.parse(seeded, seeded) else continue
    after = format.parse(session, seeded) else continue
    if is_only_guessed(path, format, before) and is_only_guessed(path, format, after) { break }
    if format is :ini(dialect, hash)
        and ini_lookalikes.needs_lines(before.text, after.text, dialect, hash) {
      break
    }

    changed = document.differences(before, after)
    if changed.all(key => before.has_place_for(key) and after.has_place_for(key)) { return format }
  }

  // Lines are compared and merged without their breaks, and here the last one's is in a value.
  if is_yaml(path) and [seeded, session].any(text => yaml.ends_in_block(text else [])) {
    return none
  }

  :lines(cr_in(seeded, session), :guessed)
}

fn has_ssh_header(text: [u8]) -> Bool {
  text_lines.split(text).any(line => shapes.is_ssh_header(line.whole.of(text)))
}

fn cr_in(seeded: Contents, session: Contents) -> Cr {
  // A CR at the very end of a file of LF lines is no ending either.
  is_mixed = [seeded, session].any(text => {
    text_lines.has_both_endings(with_last_line_ended(text else [], :ending))
  })

  if is_mixed { :content } else { :ending }
}

// Whether neither a file's name nor this version of it shows that it's in a format that can read
// it. What INI takes for a comment may then be a color.
fn is_only_guessed(path: Str, format: Format, parsed: Document) -> Bool {
  match format {
    :json | :json_list =>
      parsed.text.trim().is_empty() and extension(path)[..] is not ("json" | "jsonc")
    :ini(dialect, _) => dialect is not :git and parsed.entries.all((_, entry) => entry.is_group())
    :yaml | :toml | :lines(_, _) => false
  }
}

// Reads one version of a file. A missing file has no settings. Returns none if the contents aren't
// in this format. `session` is for reading the original.
pub fn Format.parse(
  self,
  contents: Contents,
  seeded: Contents,
  session: Contents = none,
) -> Document? {
  if not is_text(contents) { return none }

  text = with_last_line_ended(contents else [], @cr())
  match self {
    :json => jsonc.parse(text)
    :json_list => jsonc.parse_list(text)
    :yaml => yaml.parse(text, added: text.size - (contents else []).size)
    :toml => toml.parse(text)
    :ini(dialect, hash) => ini.parse(text, dialect, hash)
    :lines(cr, layout) =>
      plain_lines.parse(text, with_last_line_ended(seeded else [], cr), cr, layout, session)
  }
}

// How the text's first line ends, which is how we end the lines that we add to it. A CR that's part
// of its line is no ending.
pub fn line_ending(text: [u8], cr: Cr) -> Str {
  if cr is :ending and text.cut('\n').0.ends_with("\r") { "\r\n" } else { "\n" }
}

pub fn with_last_line_ended(text: [u8], cr: Cr) -> List<u8> {
  if text.is_empty() or text.ends_with("\n") {
    copy text
  } else {
    concat([text, line_ending(text, cr)])
  }
}
