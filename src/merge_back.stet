// Saves accepted changes in the originals. Nothing else writes to them.
import io
import ./backups { Backup }
import ./changes { Versions }
import ./collection { Collection }
import ./formats { Contents }
import ./items { Item, Request }
import ./merge { Refusal }
import ./names
import ./permissions { Mode }
import ./session { Session }
import ./survey

// A file that couldn't take its accepted changes.
pub data Setback { name: Text, reason: Text }

// The name of each copy that has been saved, by its real path.
pub type Copies = Map<Text, Text>

// `restricted` has each original that lost a permission, with its new mode.
pub data Outcome {
  merged: Int = 0,
  setbacks: List<Setback> = [],
  restricted: List<(Text, Int)> = [],
  copies: Copies = Map(),
}

type CopyProblem = not_saved(io.Error) | would_be_lost

// Each file takes all of its accepted changes or none, whatever happens to the others. One that has
// a change already is only synced.
pub fn save(opened: Session, offered: [Item], request: Request, backs_up: Bool) -> Outcome {
  // A file is only saved for items that were offered and accepted, and that belong to it.
  claim before save_file(_, _, name, items) {
    not items.is_empty() and every item in items {
      item.path == name and request.accepts(item) and offered.has(item)
    }
  }

  claim before save_file(backs_up: passed) { passed == backs_up }

  // Unless there's a setback, every accepted item has been saved, and its file synced.
  claim if succeeds and result.setbacks.is_empty() {
    every item in offered { not request.accepts(item) or is_saved(item) }
  }

  originals = opened.collection()
  var outcome = Outcome {}
  files = offered.chunks_by(item => item.path)
  for at, file_items in files {
    invariant if outcome.setbacks.is_empty() {
      every done in files[..at] {
        every item in done { not request.accepts(item) or is_saved(item) }
      }
    }

    name = file_items[0].path
    items = file_items.filter(item => item.path == name and request.accepts(item))
    if items.is_empty() and not file_items.any(item => item.standing is :present) { continue }

    {
      if not items.is_empty()
          and save_file(opened, originals, name, items, backs_up, edit outcome.copies)
            is some(mode) {
        outcome.restricted.push((name, mode))
      }

      originals.sync(name)
      outcome.merged += items.size
    } catch e {
      reason = match e {
        Refusal(refusal) => refusal.explanation(file_items)
        CopyProblem(:not_saved(cause)) => "{backups.name_for(name)} can't be saved: {cause.reason}"
        CopyProblem(:would_be_lost) => "it's the copy of a file that has just been merged"
        io.Error(problem) => "{problem.reason}"
      }

      outcome.setbacks.push(Setback { name, reason })
    }
  }

  outcome
}

spec fn is_saved(item: Item) -> Bool {
  (any save_file(_, _, name, items) returned _ { name == item.path and items.has(item) })
    and any Collection.sync(_, name) returned _ { name == item.path }
}

// The original is read afresh, since it may have been edited while the user was deciding. Returns
// its new mode if it lost a permission.
fn save_file(
  opened: Session,
  originals: Collection,
  name: Str,
  accepted: [Item],
  backs_up: Bool,
  edit copies: Copies,
) -> Int? {
  // What's written is the merge of those items into what the original was last seen to hold.
  claim before Collection.replace(_, path, seen, contents, _, _) {
    path == name and any merge.merged(of, versions, items) returned some(merged) {
      of == name and items == accepted and versions.original == seen and merged == contents
    }
  }

  claim before Collection.remove(_, path, seen) {
    path == name and any merge.merged(of, versions, items) returned none {
      of == name and items == accepted and versions.original == seen
    }
  }

  // A file that's found to be behind a linked folder is only removed as a conflict.
  claim before Collection.remove(_, _, seen) {
    seen is none
      or any Collection.link_above(_, of) returned found {
        of == name and (found is none or every item in accepted { item.standing is :conflict })
      }
  }

  claim if succeeds {
    Collection.replace returned _ or Collection.remove returned _
  }

  // With --backup, all that's replaced or removed has been copied first, and the copy is still
  // there.
  claim before Collection.replace(_, path, seen, _, _, _) { not backs_up or is_copied(path, seen) }
  claim before Collection.remove(_, path, seen) { not backs_up or is_copied(path, seen) }

  // A copy is only taken back after a failure that left the original alone.
  claim before Backup.undo(_) {
    Collection.replace never returned _
      and Collection.remove never returned _
      and had_no_effect returned true
  }

  // There's none without --backup, for a new file, or for changes that were refused.
  claim before Collection.back_up(_, path, seen, _) {
    backs_up
      and path == name
      and any merge.merged(_, versions, _) returned _ { versions.original == seen }
  }

  if not copies.is_empty() and originals.target_of(name) is some(target) and copies.has(target) {
    fail CopyProblem.would_be_lost
  }

  found = originals.original(name)
  versions = Versions(survey.session_versions(opened, name), found)
  original = versions.original
  merged = merge.merged(name, versions, accepted)
  withdrawn = if merged is none { 0 } else { withdrawn_from(opened, name, versions) }
  var backup: Backup? = none
  if backs_up and original is some(seen) {
    made = originals.back_up(name, seen, withdrawn) catch e { fail CopyProblem.not_saved(e) }
    copies[made.real_path] = backups.name_for(name)
    backup = made
  }

  {
    contents = merged else {
      originals.remove(name, original)
      return none
    }

    // What's new is as private as the program made it.
    if original is none {
      for folder in names.folders_above(name) {
        originals.make_folder(folder, opened.mode_of(:home, folder))
      }
    }

    originals.replace(name, original, contents, opened.mode_of(:home, name), withdrawn)
  } catch e {
    if backup is some(made) and had_no_effect(e, originals, name, original) {
      made.undo()
      _ = copies.swap_remove(made.real_path)
    }

    fail e
  }
}

spec fn is_copied(name: Str, seen: Contents) -> Bool {
  seen is none
    or (Backup.undo never called
      and any Collection.back_up(_, of, contents, _) returned _ { of == name and seen == contents })
}

// Whether a save or a removal that failed is known to have left alone an original that was `seen`.
// A failing disk can report an error for a change that it has made.
fn had_no_effect(failure: io.Error, originals: Collection, name: Str, seen: Contents) -> Bool {
  if failure.reason is :changed { return true }

  (originals.read(name) == seen) catch _ { false }
}

// The permissions that the program took away from a file that the session has.
fn withdrawn_from(opened: Session, name: Str, versions: Versions) -> Mode {
  seeded_mode = if versions.seeded is none { none } else { opened.mode_of(:seeded, name) }
  permissions.withdrawn(seeded_mode, opened.mode_of(:home, name))
}
