// Works out an original's new contents, once some of the changes to it have been accepted.
import ./by_lines/whole_blocks { BlockMerge }
import ./changes { Versions }
import ./document { Document, Key, top }
import ./format_choice
import ./formats { Contents, Format }
import ./items { Item }
import ./json_edits
import ./jsonc
import ./kept_lines
import ./line_edits
import ./reach
import ./selection { Selection }
import ./splice { Span, Splice }
import ./text_lines { Cr }
import ./toml
import ./toml_edits
import ./validity
import ./yaml

pub type Refusal =
  | outdated
  | unfaithful
  | intrusive
  | loose_alias
  | invalid_json
  | invalid_toml
  | partly_removed(missing: List<Key>)
  | partly_added(missing: List<Key>)
  | partly_restored

// `listed` has the file's items, with the numbers that the user knows them by.
pub fn Refusal.explanation(self, listed: [Item]) -> Text {
  match self {
    :outdated => "it has been edited since the change was offered"
    :unfaithful => "the change can't be written without altering other settings"
    :intrusive => "the change can't be written without altering other lines"
    :loose_alias => "it would have a YAML alias with no anchor before it"
    :invalid_json => "it would no longer be valid JSON"
    :invalid_toml => "it would no longer be valid TOML"
    :partly_removed(missing) => "part of a removed block would stay. {also_name(missing, listed)}"
    :partly_added(missing) =>
      "part of an added block would be left out. {also_name(missing, listed)}"
    :partly_restored => "part of a block that you removed would come back"
  }
}

fn also_name(keys: [Key], listed: [Item]) -> Text {
  missing = Set.of(keys)
  "Also name {listed.filter(item => missing.has(item.key())).map(item => "{item.number}").join(" ")}"
}

// Returns none if the file is to be removed. `versions` has the original as it is now, and
// `accepted` has the items as the user saw them.
pub fn merged(path: Str, versions: Versions, accepted: [Item]) -> Contents fails Refusal {
  // With nothing accepted, nothing changes.
  claim if accepted.is_empty() { succeeds and result == versions.original }

  // It's refused if the original no longer has what it had when an accepted item was offered.
  claim if succeeds {
    every item in accepted {
      versions.original_has(path, item.key()) == item.original_meaning
    }
  }

  // What an ordinary change replaces is still as it was seeded, whatever the item says of that.
  claim if succeeds {
    every item in accepted {
      if item.standing is :clean {
        versions.original_has(path, item.key()) == versions.seeded_has(path, item.key())
      }
    }
  }

  // An original that's behind a linked folder is only removed as a conflict.
  claim if succeeds and result is none and versions.original is not none {
    versions.link is none or every item in accepted { item.standing is :conflict }
  }

  // Each line that's out of the accepted changes' reach is still there, exactly and in its order.
  claim if succeeds and is_in_parts(versions, accepted) {
    result is some(text)
      and selected(path, versions, accepted) is some((format, selection))
      and kept_lines.are_among(
        kept_lines.untouched(versions.original else [], reach.of(format, selection)),
        kept_lines.lines_of(text),
      )
  }

  // A merge by lines gives the original with just the accepted lines changed. Where a CR is part
  // of its line, that goes for each CR too.
  claim if succeeds and is_in_parts(versions, accepted) {
    result is some(text)
      and selected(path, versions, accepted) is some((format, selection))
      and if format is :lines(cr, _) {
        plain_text(text, cr) == plain_text(chosen_lines(selection), cr)
      }
  }

  // After a merge by name, each accepted value means what it did in the session.
  claim if succeeds and is_in_parts(versions, accepted) {
    result is some(text)
      and selected(path, versions, accepted) is some((format, selection))
      and if format is not :lines(_, _) {
        format.parse(text, none) is some(reread) and every key in selection.accepted {
          reread.meaning(key) == selection.session.meaning(key)
        }
      }
  }

  // No way of merging gets past the test that the original still loads.
  claim if not accepted.is_empty() and succeeds and result is some(text) {
    validity.broken_by(path, versions, text) is none
  }

  // A .json file that's strict JSON stays so, unless it's removed.
  claim if succeeds
      and path.ends_with(".json")
      and versions.original is some(before)
      and result is some(after) {
    not jsonc.is_strict(before) or jsonc.is_strict(after)
  }

  // A .toml file that our reader finds valid stays so, and needs no later version of TOML.
  claim if succeeds
      and path.ends_with(".toml")
      and versions.original is some(before)
      and result is some(after) {
    match toml.standard_of(before) {
      some(:v1_0) => toml.standard_of(after) is some(:v1_0)
      some(:v1_1) => toml.standard_of(after) is some(:v1_0 | :v1_1)
      some(:invalid) | none => true
    }
  }

  if accepted.is_empty() { return versions.original }

  offered = offered_now(path, versions, accepted)
  if not is_as_offered(accepted, offered) { fail Refusal.outdated }

  // So what's true of the items that are offered now is true of the accepted ones.
  prove every item in accepted {
    versions.original_has(path, item.key()) == item.original_meaning
      and (item.standing is not :clean
        or versions.seeded_has(path, item.key()) == item.original_meaning)
  }

  if takes_whole_file(versions, accepted, offered) {
    text = try versions.session
    if invalidity(path, versions, text) is some(reason) { fail reason }
    return text
  }

  (format, selection) =
    selected(path, versions, accepted) else panic("it has settings, and none of these is blocked")
  text = edited_text(path, versions, format, selection)
  if refusal(path, versions, format, selection, offered, text) is some(reason) { fail reason }
  text
}

// Whether some settings or lines of an original were accepted, and not the file as a whole.
spec fn is_in_parts(versions: Versions, accepted: [Item]) -> Bool {
  versions.original is not none
    and not accepted.is_empty()
    and every item in accepted { item.change is not :file(_) }
}

// The file's items, given what the original has now. Their numbers mean nothing.
fn offered_now(path: Str, versions: Versions, accepted: [Item]) -> List<Item> {
  if accepted.any(item => item.change is :file(_)) and versions.session != versions.seeded {
    [changes.whole_file(path, versions, 0)]
  } else {
    changes.find(path, versions, 0)
  }
}

fn is_as_offered(accepted: [Item], offered: [Item]) -> Bool {
  positions = Map.of_pairs(List.filled_by(offered.size, at => (offered[at].key(), at)))
  accepted.all(item => positions.get(item.key()) is some(at) and has_same_terms(item, offered[at]))
}

// Whether what the user agreed to is so still.
fn has_same_terms(shown: Item, now: Item) -> Bool {
  is_same_change = match (shown.part(), now.part()) {
    (some(before), some(after)) => before.key == after.key
      and before.session == after.session
      and before.original == after.original
    else => shown.change == now.change
  }

  is_same_change
    and shown.original_meaning == now.original_meaning
    and shown.standing == now.standing
}

// A new file that's accepted in full is taken whole too, so it comes with its comments.
fn takes_whole_file(versions: Versions, accepted: [Item], offered: [Item]) -> Bool {
  accepted.any(item => item.change is :file(_))
    or (versions.original is none and Set.of(accepted.map(item => item.key())).size == offered.size)
}

// Returns none if the file can only be taken whole, or the original isn't in its format.
fn selected(path: Str, versions: Versions, accepted: [Item]) -> (Format, Selection)? {
  format = try format_choice.choose(path, versions.seeded, versions.session)
  original = try format.parse(versions.original, versions.seeded, versions.session)
  session = try format.parse(versions.session, versions.seeded)
  (format, Selection(original, session, accepted.map(item => item.key())))
}

// Why the edited `text` can't be saved, if that's so. The user is told the first reason that holds.
fn refusal(
  path: Str,
  versions: Versions,
  format: Format,
  selection: Selection,
  offered: [Item],
  text: [u8],
) -> Refusal? {
  file = versions.original else []
  if not reads_back(format, selection, text) { return :unfaithful }
  if not kept_lines.are_kept(file, reach.of(format, selection), text) { return :intrusive }
  if formats.is_yaml(path) and strands_alias(versions, text) { return :loose_alias }

  // Part of a removed block often keeps a file from loading, and naming the rest mends both.
  blocks = BlockMerge.of(format, versions.seeded, selection, offered)
  if blocks?.rest_of_removed() is some(missing) { return :partly_removed(missing) }
  if invalidity(path, versions, text) is some(reason) { return reason }
  if blocks?.rest_of_added() is some(missing) { return :partly_added(missing) }
  if blocks?.restores_part() == true { return :partly_restored }

  none
}

fn invalidity(path: Str, versions: Versions, text: [u8]) -> Refusal? {
  match try validity.broken_by(path, versions, text) {
    :json => :invalid_json
    :toml => :invalid_toml
  }
}

// An alias and its anchor can be in different settings, and reading back doesn't look one up.
fn strands_alias(versions: Versions, text: [u8]) -> Bool {
  before = [versions.original, versions.session].map(version => yaml.loose_aliases(version else []))
  yaml.loose_aliases(text).any(name => not before.any(names => names.has(name)))
}

// Whether each accepted setting has the session's value, and every other has the original's.
fn reads_back(format: Format, selection: Selection, text: [u8]) -> Bool {
  // A second diff needn't pair the lines as the first did, so they're compared in order.
  if format is :lines(cr, _) {
    return plain_text(text, cr) == plain_text(chosen_lines(selection), cr)
  }

  reread = format.parse(copy text, none) else return false
  selection.accepted.all(key => reread.meaning(key) == selection.session.meaning(key))
    and document.differences(selection.original, reread).all(key => selection.covers(key))
}

// The original, with the session's text for each line or gap that was accepted.
fn chosen_lines(selection: Selection) -> List<u8> {
  selection.original.entry(top).members.flat_map(key => {
    source = if selection.accepted.has(key) { selection.session } else { selection.original }
    copy source.entry(key).lines.of(source.text)
  })
}

// Without a byte-order mark, and with every line ended alike.
fn plain_text(text: [u8], cr: Cr) -> List<u8> {
  cr.plain(formats.with_last_line_ended(text[text_lines.start_of(text)..], cr))
}

// The original with the accepted changes made, before any of the checks.
fn edited_text(path: Str, versions: Versions, format: Format, selection: Selection) -> List<u8> {
  file = versions.original else []
  var splices = edits(format, selection)
  if format is :json | :json_list {
    leniency = validity.json_leniency(path, versions)
    for edit each in splices { each.text = leniency.fitted(each.text) }
  }

  var text = spliced(file, selection.original, splices, format.cr())
  if versions.session?.last() != '\n' and drops_ending(format, selection, file, splices, text) {
    text.truncate(without_last_ending(text, format.cr()).size)
  }

  text
}

fn edits(format: Format, selection: Selection) -> List<Splice> {
  match format {
    :json => json_edits.for_file(selection)
    :json_list => json_edits.for_list(selection)
    :yaml => line_edits.for_group(selection, :indentation)
    :toml => toml_edits.for_file(selection)
    :ini(_, _) => line_edits.for_group(selection, :sections)
    :lines(_, _) => line_edits.for_plain_lines(selection)
  }
}

// The parsed text is the file's, with its last line ended if it wasn't.
fn spliced(file: [u8], parsed: Document, take splices: List<Splice>, cr: Cr) -> List<u8> {
  splices.sort_by(each => (each.span.from, each.span.end))
  ending = formats.line_ending(file, cr)
  for edit each in splices { each.text = cr.plain(each.text).replace("\n", ending) }

  reaches_end = splices.any(each => each.span.end == parsed.text.size)
  splice.apply(if reaches_end { parsed.text[..] } else { file }, splices)
}

// Whether the merged `text` is to end without a line break, given that the session's file does.
fn drops_ending(
  format: Format,
  selection: Selection,
  file: [u8],
  splices: [Splice],
  text: [u8],
) -> Bool {
  // A break would be part of a block of text.
  if format is :yaml and not reads_back(format, selection, text) { return true }

  // A last line that had none isn't given one for being replaced.
  shorter = without_last_ending(text, format.cr())
  splices.any(each => each.span.from < file.size < each.span.end)
    and reads_back(format, selection, shorter)
    and kept_lines.are_kept(file, reach.of(format, selection), shorter)
}

fn without_last_ending(text: [u8], cr: Cr) -> [u8] {
  text.strip_suffix(formats.line_ending(text, cr)) else text
}
