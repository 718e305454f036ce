// Tells whether a merge would leave an original that no longer loads. It reads the finished text,
// so it holds however that was made.
import ./changes { Versions }
import ./formats
import ./jsonc
import ./toml

pub type Language = json | toml

// Returns the language that the original is valid in, if `merged` isn't.
pub fn broken_by(path: Str, versions: Versions, merged: [u8]) -> Language? {
  // Strict JSON is never refused as JSON, and nor is TOML 1.0 as TOML.
  claim if jsonc.is_strict(merged) { result is not some(:json) }
  claim if toml.standard_of(merged) is some(:v1_0) { result is not some(:toml) }

  original = try versions.original
  extension = formats.extension(path)
  is_json = match extension[..] {
    "toml" => return if stays_toml(original, merged) { none } else { :toml }
    "json" | "jsonc" => true
    "yaml" | "yml" | "jsonl" | "ndjson" => false
    else => jsonc.begins_with_bracket(original)
      and jsonc.is_loosely_json(original)
      and formats.choose(path, versions.seeded, versions.session) is not some(:ini(_, _))
  }

  session = versions.session else []
  if is_json and not stays_json(original, session, merged, extension == "jsonc") {
    :json
  } else {
    none
  }
}

// The merge may need no later version than the original did. What's too deep to check is refused.
fn stays_toml(original: [u8], merged: [u8]) -> Bool {
  needed = toml.standard_of(merged) else :invalid
  needed is :v1_0 or Int(needed) <= Int(toml.standard_of(original) else :v1_0)
}

// The least that a reader has to put up with, to load a text as JSON. Each includes the last.
type Leniency = strict | comments | trailing_commas | loose | not_json

fn leniency_for(text: [u8]) -> Leniency {
  if jsonc.is_json(text) { return :strict }
  if jsonc.is_json(text, allow_comments: true) {
    return if jsonc.has_trailing_comma(text) { :trailing_commas } else { :comments }
  }

  if jsonc.is_loosely_json(text) { :loose } else { :not_json }
}

// We don't know what reads the file, so the merge may need no more leniency than the original did.
// One that has comments can also take trailing commas, if the session has them.
fn stays_json(original: [u8], session: [u8], merged: [u8], has_comments: Bool) -> Bool {
  needed = leniency_for(merged)
  if needed is :strict { return true }

  allowed = match leniency_for(original) {
    :strict if not has_comments => Leniency.strict
    :strict | :comments => if leniency_for(session) is :trailing_commas {
      :trailing_commas
    } else {
      :comments
    }
    other => other
  }

  Int(needed) <= Int(allowed)
}
