// Compares a session's home with what was seeded, a file at a time.
import io
import ./caches { Classifier }
import ./changes { SessionVersions, Versions }
import ./churn { Churn }
import ./collection { Collection, Original }
import ./formats { Contents }
import ./home_paths
import ./items { Item }
import ./names
import ./rulebook { Rulebook }
import ./session { Session, Skip, Stage }

// `skipped` says why each name in it wasn't compared.
pub data Survey {
  items: List<Item> = [],
  skipped: Map<Text, Skip> = Map(),
  state_folders: List<Text> = [],
}

pub fn Survey.is_empty(self) -> Bool { @items.is_empty() and @skipped.is_empty() }

// Whether there may be a change that can't be offered, which the user may want to copy by hand.
pub fn Survey.has_obstacle(self) -> Bool {
  @items.any(item => item.standing is :blocked(_) and item.churn is none)
    or @skipped.any((_, skip) => skip is :unreadable)
}

// The items are numbered by the session's files alone, so a number means the same in every command.
pub fn of(opened: Session) -> Survey {
  originals = opened.collection()
  book = Rulebook.load(originals)
  seeded = opened.list(:seeded)
  home = opened.list(:home)
  if seeded.skipped.entry_list().first() is some(entry) { fail opened.damaged(entry.key) }

  state_folders = opened.record.state_folders
  classifier =
    Classifier(opened.list(:first_idle).files, opened.list(:second_idle).files, state_folders)
  var found = Survey { skipped: home.skipped, state_folders }
  for name in seeded.files.union(home.files).keys().sorted() {
    // What we can't see hasn't been removed.
    if (names.folders_above(name) + [name]).any(path => home.skipped.has(path)) { continue }

    held = session_versions(opened, name) catch io.Error { reason: :denied, .. } {
      found.skipped[name] = :unreadable
      continue
    }

    if held.session == held.seeded { continue }

    (original, obstacle) = look_up(originals, name)
    versions = Versions(held, original)

    // A file that's churn by its name is only looked into if a rule would offer it.
    var churn = classifier.churn(name, is_seeded: seeded.files.has(name))
    if churn is not none and book.offers_whole(name) and versions.has_same_settings(name) {
      churn = :layout
    }

    items = items_in(name, versions, churn, obstacle, found.items.size + 1)
    for item in take items { found.items.push(book.judged(item)) }
  }

  protect_kept_files(edit found.items, originals, home.files)
  found
}

// Links can give an original several names, and each is seeded as a copy of its own. Removing one
// of those mustn't take away a file that the session has `kept`.
fn protect_kept_files(edit items: [Item], originals: Collection, kept: Set<Text>) {
  if items.all(item => kept.has(item.path)) { return }

  var kept_names = Map<Text, Text>()
  for name in kept {
    if originals.place_of(name) is some(place) { kept_names[place] = name }
    if originals.target_of(name) is some(target) { kept_names[target] = name }
  }

  for edit item in items {
    if kept.has(item.path) or item.standing is not (:clean | :conflict) { continue }

    if originals.place_of(item.path) is some(place) and kept_names.get(place) is some(other) {
      item.standing = :blocked("{other} is the same file, and the session kept that")
    }
  }
}

// An original that can't be read is compared as if it were missing, and comes with the obstacle
// that keeps its items from being merged.
fn look_up(originals: Collection, name: Str) -> (Original, Text?) {
  (originals.original(name), none) catch e {
    (Original { contents: none, link: none }, "the original can't be read: {e.reason}")
  }
}

// A file that's churn by its name is one item, whatever is in it.
fn items_in(
  name: Str,
  versions: Versions,
  churn: Churn?,
  obstacle: Text?,
  first_number: Size,
) -> List<Item> {
  // A file that has changed is listed, even if it's churn or its original can't be read.
  claim if versions.session != versions.seeded { not result.is_empty() }
  claim if churn is not none {
    every item in result { item.churn == churn }
  }

  items: List<Item> = if churn is none {
    changes.find(name, versions, first_number)
  } else {
    [Item { ..changes.whole_file(name, versions, first_number), churn }]
  }

  reason = obstacle else return items
  items.map(item => Item { ..item, standing: :blocked(reason) })
}

pub fn session_versions(opened: Session, name: Str) -> SessionVersions {
  seeded = opened.read(:seeded, name)
  SessionVersions {
    first_idle: as_left(opened, :first_idle, name, seeded),
    second_idle: as_left(opened, :second_idle, name, seeded),
    session: as_left(opened, :home, name, seeded),
    seeded,
  }
}

fn as_left(opened: Session, stage: Stage, name: Str, seeded: Contents) -> Contents {
  contents = opened.read(stage, name)
  if not formats.is_text(contents) { return contents }

  record = opened.record
  home_paths.translated(try contents, seeded else [], record.throwaway_home, record.real_home)
}
