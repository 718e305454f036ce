// Tells whether a merge would leave an original that no longer loads. It reads the finished text,
// so it holds however that was made. It also says what a JSON original can gain.
import ./changes { Versions }
import ./format_choice
import ./formats
import ./jsonc
import ./toml

pub type Language = json | toml

// Returns the language that the original is valid in, if `merged` isn't.
pub fn broken_by(path: Str, versions: Versions, merged: [u8]) -> Language? {
  // Strict JSON is never refused as JSON, and nor is TOML 1.0 as TOML.
  claim if jsonc.is_strict(merged) { result is not some(:json) }
  claim if toml.standard_of(merged) is some(:v1_0) { result is not some(:toml) }

  original = try versions.original
  if formats.extension(path) == "toml" {
    return if stays_toml(original, merged) { none } else { :toml }
  }

  if not is_json(path, versions, original) { return none }

  needed = leniency_for(merged)
  if needed is :strict or Int(needed) <= Int(json_leniency(path, versions)) { none } else { :json }
}

fn is_json(path: Str, versions: Versions, original: [u8]) -> Bool {
  match formats.extension(path)[..] {
    "json" | "jsonc" => true
    "toml" | "yaml" | "yml" | "jsonl" | "ndjson" => false
    else => jsonc.begins_with_bracket(original)
      and jsonc.is_loosely_json(original)
      and format_choice.choose(path, versions.seeded, versions.session) is not some(:ini(_, _))
  }
}

// The merge may need no later version than the original did. What's too deep to check is refused.
fn stays_toml(original: [u8], merged: [u8]) -> Bool {
  needed = toml.standard_of(merged) else :invalid
  needed is :v1_0 or Int(needed) <= Int(toml.standard_of(original) else :v1_0)
}

// The least that a reader has to put up with, to load a text as JSON. Each includes the last.
pub type Leniency = strict | comments | trailing_commas | loose | not_json

fn leniency_for(text: [u8]) -> Leniency {
  if jsonc.is_json(text) { return :strict }
  if jsonc.is_json(text, allow_comments: true) {
    return if jsonc.has_trailing_comma(text) { :trailing_commas } else { :comments }
  }

  if jsonc.is_loosely_json(text) { :loose } else { :not_json }
}

// We don't know what reads the file, so the merge may need no more leniency than the original did.
// One that has comments can also take trailing commas, if the session has them.
pub fn json_leniency(path: Str, versions: Versions) -> Leniency {
  original = versions.original else return :not_json
  match leniency_for(original) {
    :strict if formats.extension(path) != "jsonc" => :strict
    :strict | :comments => if leniency_for(versions.session else []) is :trailing_commas {
      :trailing_commas
    } else {
      :comments
    }
    other => other
  }
}

// A piece of the session's JSON, without the comments and trailing commas that this doesn't allow.
pub fn Leniency.fitted(self, text: [u8]) -> List<u8> {
  match self {
    :strict => jsonc.without_trailing_commas(jsonc.without_comments(text))
    :comments => jsonc.without_trailing_commas(text)
    :trailing_commas | :loose | :not_json => copy text
  }
}
