// Saves accepted changes in the originals. Nothing else writes to them.
import io
import ./changes { Versions }
import ./collection { Collection }
import ./merge { Refusal }
import ./names
import ./rules { Item }
import ./session { Session }
import ./survey

// A file that couldn't take its accepted changes.
pub data Setback { name: Text, reason: Text }

pub data Outcome { merged: Int = 0, setbacks: List<Setback> = [] }

// Each file takes all of its accepted changes or none, whatever happens to the others. Those with
// a change that's `present` already are only synced.
pub fn save(opened: Session, accepted: [Item], present: [Item]) -> Outcome {
  var outcome = Outcome {}, by_file = Map<Text, List<Item>>()
  for item in present { by_file[item.path] = [] }
  for item in accepted { by_file.get_or_insert(item.path, []).push(item) }

  originals = opened.collection()
  for name, items in by_file {
    {
      if not items.is_empty() { save_file(opened, originals, name, items) }
      originals.sync(name)
      outcome.merged += items.size
    } catch e {
      reason = match e {
        Refusal(refusal) => Text(refusal.explanation)
        io.Error(problem) => "{problem.reason}"
      }

      outcome.setbacks.push(Setback { name, reason })
    }
  }

  outcome
}

// The original is read afresh, since it may have been edited while the user was deciding.
fn save_file(opened: Session, originals: Collection, name: Str, accepted: [Item]) {
  original = originals.read(name)
  versions = Versions { ..survey.session_versions(opened, name), original }
  contents = merge.merged(name, versions, accepted) else return originals.remove(name, original)

  // What's new is as private as the program made it.
  if original is none {
    for folder in names.folders_above(name) {
      originals.make_folder(folder, opened.mode_of(folder))
    }
  }

  originals.replace(name, original, contents, opened.mode_of(name))
}
