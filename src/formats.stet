// The ways to read a file, and those that its name allows. format_choice.stet picks one.
import ./by_lines/plain_lines
import ./by_lines/shapes { Layout }
import ./document { Document }
import ./ini
import ./jsonc
import ./names
import ./text_lines { Cr }
import ./toml
import ./yaml

// A file's bytes, or none if there's no such file.
pub type Contents = List<u8>?

pub type Format = json | json_list | yaml | toml | ini(ini.Dialect, ini.Hash) | lines(Cr, Layout)

pub fn Format.cr(self) -> Cr {
  if self is :lines(cr, _) { cr } else { :ending }
}

pub fn is_text(contents: Contents) -> Bool { not (contents else []).has(0) }

// In lower case. A name with no dot, such as config, is its own extension.
pub fn extension(path: Str) -> Text {
  claim if path.ends_with(".json") { result == "json" }
  claim if path.ends_with(".toml") { result == "toml" }

  name = names.file_name(path).lower_ascii()
  name.cut_last('.').1 else name[..]
}

fn is_gits(path: Str) -> Bool {
  name = names.file_name(path)
  name.starts_with(".gitconfig")
    or name.ends_with("gitconfig")
    or ["/git/config", "/.git/config"].any(ending => "/{path}".ends_with(ending))
}

// The formats that a file of this name may be in, in the order that they're tried.
pub fn candidates(path: Str) -> List<Format> {
  match extension(path)[..] {
    "json" | "jsonc" => [:json, :json_list]
    "yaml" | "yml" => [:yaml]
    "toml" => [:toml]
    "ini" => [:json, :ini(:plain, :comment)]
    _ if is_gits(path) => [:ini(:git, :comment)]
    "conf" | "cfg" | "config" => [
      :json,
      :json_list,
      :ini(:plain, :comment),
      :ini(:spaced, :comment),
    ]
    else => [:json, :json_list, :ini(:plain, :comment)]
  }
}

pub fn is_yaml(path: Str) -> Bool { candidates(path) is [:yaml] }

// Reads one version of a file. A missing file has no settings. Returns none if the contents aren't
// in this format. `session` is for reading the original.
pub fn Format.parse(
  self,
  contents: Contents,
  seeded: Contents,
  session: Contents = none,
) -> Document? {
  if not is_text(contents) { return none }

  text = with_last_line_ended(contents else [], @cr())
  match self {
    :json => jsonc.parse(text)
    :json_list => jsonc.parse_list(text)
    :yaml => yaml.parse(text, added: text.size - (contents else []).size)
    :toml => toml.parse(text)
    :ini(dialect, hash) => ini.parse(text, dialect, hash)
    :lines(cr, layout) =>
      plain_lines.parse(text, with_last_line_ended(seeded else [], cr), cr, layout, session)
  }
}

// How the text's first line ends, which is how we end the lines that we add to it. A CR that's part
// of its line is no ending.
pub fn line_ending(text: [u8], cr: Cr) -> Str {
  if cr is :ending and text.cut('\n').0.ends_with("\r") { "\r\n" } else { "\n" }
}

pub fn with_last_line_ended(text: [u8], cr: Cr) -> List<u8> {
  if text.is_empty() or text.ends_with("\n") {
    copy text
  } else {
    concat([text, line_ending(text, cr)])
  }
}
