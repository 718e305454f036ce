// Works out an original's new contents, once some of the changes to it have been accepted.
import ./changes { Versions }
import ./document { Document, Key, top }
import ./formats { Contents, Format }
import ./json_edits
import ./line_edits
import ./rules { Item, Standing, Value }
import ./selection { Selection }
import ./splice { Splice }
import ./text_lines
import ./toml_edits
import ./validity

pub table Refusal | explanation: Str {
  outdated        | "it has been edited since the change was offered"
  unfaithful      | "the change can't be written without altering other settings"
  invalid_json    | "it would no longer be valid JSON"
  invalid_toml    | "it would no longer be valid TOML"
}

// Returns none if the file is to be removed. `versions` has the original as it is now, and
// `accepted` has the items as the user saw them.
pub fn merged(path: Str, versions: Versions, accepted: [Item]) -> Contents fails Refusal {
  // With nothing accepted, nothing changes.
  claim if accepted.is_empty() { succeeds and result == versions.original }

  // It's refused if the original no longer has what it had when an accepted item was offered.
  claim if succeeds {
    every item in accepted {
      versions.original_has(path, item.key) == item.original_meaning
    }
  }

  // What an ordinary change replaces is still as it was seeded, whatever the item says of that.
  claim if succeeds {
    every item in accepted {
      if item.standing is :clean {
        versions.original_has(path, item.key) == versions.seeded_has(path, item.key)
      }
    }
  }

  // No way of merging gets past the test that the original still loads.
  claim if not accepted.is_empty() and succeeds and result is some(text) {
    validity.broken_by(path, versions, text) is none
  }

  if accepted.is_empty() { return versions.original }

  text = try with_changes(path, versions, accepted)
  match validity.broken_by(path, versions, text) {
    none => text
    some(:json) => fail Refusal.invalid_json
    some(:toml) => fail Refusal.invalid_toml
  }
}

fn with_changes(path: Str, versions: Versions, accepted: [Item]) -> Contents fails Refusal {
  keys = accepted.map(item => item.key)
  is_whole = keys.has(top) and versions.session != versions.seeded
  offered = if is_whole {
    [changes.whole_file(path, versions, 0)]
  } else {
    changes.find(path, versions, 0)
  }

  current = Set.of(offered.map(item => terms(item)))
  if not accepted.all(item => current.has(terms(item))) { fail Refusal.outdated }

  // A new file that's accepted in full comes with its comments.
  is_all_new = versions.original is none and Set.of(keys).size == offered.size
  if is_whole or is_all_new { return versions.session }

  format = formats.choose(path, versions.seeded, versions.session) else panic("it has settings")
  original = format.parse(versions.original, versions.seeded, versions.session)
    else panic("no item is blocked")
  session = format.parse(versions.session, versions.seeded) else panic("the format suits it")
  selection = Selection(original, session, keys)
  text = spliced(versions.original else [], selection.original, edits(format, selection))

  // Plain lines have no syntax to get wrong, and a second diff needn't pair them as the first did.
  if format is not :lines {
    reread = format.parse(text, versions.seeded) else fail Refusal.unfaithful
    if not is_faithful(selection, reread) { fail Refusal.unfaithful }
  }

  text
}

// What the user agreed to, which has to be so still.
fn terms(item: Item) -> (Key, Value, Value, Value, Standing) {
  (item.key, item.session, item.original, item.original_meaning, item.standing)
}

fn edits(format: Format, selection: Selection) -> List<Splice> {
  match format {
    :json => json_edits.for_file(selection)
    :json_list => json_edits.for_list(selection)
    :yaml => line_edits.for_group(selection, :indentation)
    :toml => toml_edits.for_file(selection)
    :ini(_) => line_edits.for_group(selection, :sections)
    :lines => line_edits.for_plain_lines(selection)
  }
}

// The parsed text is the file's, with its last line ended if it wasn't.
fn spliced(file: [u8], parsed: Document, take splices: List<Splice>) -> List<u8> {
  splices.sort_by(each => (each.span.from, each.span.end))
  ending = formats.line_ending(file)
  for edit each in splices {
    each.text = text_lines.with_plain_endings(each.text).replace("\n", ending)
  }

  reaches_end = splices.any(each => each.span.end == parsed.text.size)
  splice.apply(if reaches_end { parsed.text[..] } else { file }, splices)
}

// Whether each accepted setting has the session's value, and every other has the original's.
fn is_faithful(selection: Selection, reread: Document) -> Bool {
  selection.accepted.all(key => reread.meaning(key) == selection.session.meaning(key))
    and document.differences(selection.original, reread).all(key => selection.covers(key))
}
