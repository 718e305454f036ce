// Works out what a session changed in one file.
import codec
import sha256
import ./churn { History }
import ./collection { Original }
import ./comments
import ./document { Document, Key, Value, top }
import ./format_choice
import ./formats { Contents, Format }
import ./items { FileChange, InOriginal, Item, Part, Standing, Summary }

// The versions of a file that a session holds.
pub data SessionVersions {
  seeded: Contents,
  first_idle: Contents,
  second_idle: Contents,
  session: Contents,
}

// Those, and the original as it was when we last looked.
pub data Versions {
  seeded: Contents,
  first_idle: Contents,
  second_idle: Contents,
  session: Contents,
  original: Contents,
  link: Text? = none,  // the first linked folder that the original is reached through
}

pub fn Versions.new(take held: SessionVersions, take original: Original) -> Versions {
  SessionVersions { seeded, first_idle, second_idle, session } = take held
  Original { contents, link } = take original
  Versions { seeded, first_idle, second_idle, session, original: contents, link }
}

// What the original has for a setting, or for `top`, as a whole. This and the next two are for
// claims.
pub fn Versions.original_has(self, path: Str, key: Key) -> Value {
  if key == top { return fingerprint(@original) }

  format = try format_choice.choose(path, @seeded, @session)
  format.parse(@original, @seeded, @session)?.meaning(key)
}

pub fn Versions.seeded_has(self, path: Str, key: Key) -> Value {
  if key == top { return fingerprint(@seeded) }

  format = try format_choice.choose(path, @seeded, @session)
  format.parse(@seeded, @seeded)?.meaning(key)
}

// Returns none for a file that's taken whole.
fn Versions.changed_settings(self, path: Str) -> List<Key>? {
  format = try format_choice.choose(path, @seeded, @session)
  document.differences(try format.parse(@seeded, @seeded), try format.parse(@session, @seeded))
}

// Whether only the comments or the layout of a seeded file differ.
pub fn Versions.has_same_settings(self, path: Str) -> Bool {
  @seeded is not none and @changed_settings(path) is some(keys) and keys.is_empty()
}

// The items are numbered from `first_number`.
pub fn find(path: Str, versions: Versions, first_number: Size) -> List<Item> {
  // A setting that has been edited in the original is never offered as an ordinary change.
  claim every item in result {
    item.key() == top
      or (item.original_meaning == versions.original_has(path, item.key())
        and if item.standing is :clean {
          item.original_meaning == versions.seeded_has(path, item.key())
        })
  }

  // A file that has changed is always listed, if only as churn.
  claim result.is_empty() == (versions.session == versions.seeded)

  // Each difference between the settings is an item, and it's only called layout if there's none.
  claim if versions.session != versions.seeded
      and versions.changed_settings(path) is some(keys)
      and not keys.is_empty() {
    result.map(item => item.key()) == keys
  }

  claim every item in result {
    item.churn is not :layout or (versions.changed_settings(path) is some(keys) and keys.is_empty())
  }

  if versions.session == versions.seeded { return [] }

  format = format_choice.choose(path, versions.seeded, versions.session)
    else return [whole_file(path, versions, first_number)]
  items = by_setting(path, versions, format, first_number)
  if not items.is_empty() { return items }

  // No setting differs, so the file is either new and has none, or has only been laid out anew.
  item = whole_file(path, versions, first_number)
  [if versions.seeded is none { item } else { Item { ..item, churn: :layout } }]
}

fn by_setting(path: Str, versions: Versions, format: Format, first_number: Size) -> List<Item> {
  seeded = format.parse(versions.seeded, versions.seeded) else panic("the format suits it")
  session = format.parse(versions.session, versions.seeded) else panic("the format suits it")
  original = format.parse(versions.original, versions.seeded, versions.session)

  // An idle run that was stopped in the middle of a write tells us nothing.
  first = format.parse(versions.first_idle, versions.seeded)
  second = format.parse(versions.second_idle, versions.seeded)
  first_idle = first else second else seeded
  second_idle = second else first_idle

  new_comments = original.map(parsed => comments.added(format, seeded, parsed)) else []
  var items = List<Item>()
  keys = document.differences(seeded, session)
  for at, key in keys {
    invariant items.map(item => item.key()) == keys[..at]

    history = History {
      seeded: seeded.meaning(key),
      first_idle: first_idle.meaning(key),
      second_idle: second_idle.meaning(key),
      session: session.meaning(key),
    }

    original_meaning = original?.meaning(key)
    var standing = Standing.of(history.seeded, history.session, original_meaning)
    var in_original: InOriginal = :value(original?.value(key))

    // A comment is an edit too.
    if standing is :clean and original is some(parsed) {
      lost = new_comments.filter(comment => comment.goes_with(key, format, parsed, session))
      if not lost.is_empty() {
        standing = :conflict
        in_original = :comments(lost.map(comment => copy comment.text).join("\n".bytes))
      }
    }

    // A line that we can't place may only seem to be there already.
    is_located =
      original is some(parsed) and (format is not :lines(_, _) or parsed.has_place_for(key))
    if standing is not :present or not is_located {
      if obstacle(versions, original, key) is some(reason) { standing = :blocked(reason) }
    }

    part = Part {
      key,
      name: if seeded.entries.has(key) { seeded.spelling(key) } else { session.spelling(key) },
      seeded: seeded.value(key),
      session: session.value(key),
      original: in_original,
    }

    items.push(Item {
      number: first_number + items.size,
      path,
      change: if format is :lines(_, _) { :lines(part) } else { :setting(part) },
      original_meaning,
      churn: history.churn(),
      standing,
    })
  }

  items
}

// Why the original can't take a change to this setting, whatever its value.
fn obstacle(versions: Versions, original: Document?, key: Key) -> Str? {
  parsed = original else return "the original isn't in the same format"
  if versions.original is none and versions.seeded is not none { return "the original was removed" }
  if not parsed.has_place_for(key) { return "the original has no single place for it" }

  none
}

// The file as one item. It has to have changed.
pub fn whole_file(path: Str, versions: Versions, number: Size) -> Item {
  history = History {
    seeded: fingerprint(versions.seeded),
    first_idle: fingerprint(versions.first_idle),
    second_idle: fingerprint(versions.second_idle),
    session: fingerprint(versions.session),
  }

  original = fingerprint(versions.original)
  standing = Standing.of(history.seeded, history.session, original)

  change: FileChange = match versions.session {
    none => :removed(versions.link)
    some(contents) => {
      summary = Summary { size: contents.size, fingerprint: history.session }
      if versions.seeded is none { :added(summary) } else { :changed(summary) }
    }
  }

  // The session had a copy of the linked folder. At home, rm -r would have removed only the link.
  is_behind_link = change is :removed(some(_))
  Item {
    number,
    path,
    change: :file(change),
    original_meaning: original,
    churn: history.churn(),
    standing: if standing is :clean and is_behind_link { :conflict } else { standing },
  }
}

// What's compared for a file that's taken whole.
pub fn fingerprint(contents: Contents) -> Value {
  concat(["SHA-256 ", codec.hex(sha256.sha256(try contents))])
}
