// A session's folder, which has the throwaway home and all that's needed to review it later.
import codec
import error
import file_details
import io
import json { Json }
import system
import tasks
import ./collection { Collection, Seed }
import ./names
import ./permissions { Mode }

// The copies of the home folder that a session keeps.
pub table Stage | folder: Str {
  seeded        | "seeded"
  first_idle    | "idle-1"
  second_idle   | "idle-2"
  home          | "home"
}

const record_name = "tryhome-session.json"

// `real_home` is the folder that the throwaway one stood in for. `throwaway_home` is where the
// program saw that, even if the session has been moved since. All that's in its `state_folders` is
// churn.
pub data Record {
  collection: Text,
  real_home: Text,
  throwaway_home: Text,
  state_folders: List<Text> = [],
}

Record is Json { is_saved = true }

// Only one command at a time has a session open.
pub type Session {
  pub readonly path: Text,
  pub readonly record: Record,
  folder: io.Folder,
  _lock: io.Lock,
}

pub fn unused_path() -> Path { "{io.temp_folder()}/tryhome-{codec.hex(Random.bytes(6))}" }

// Fails if there's anything at `path` already. The folder is private, as settings can be secret.
pub fn Session.create(
  path: Path,
  originals: Collection,
  real_home: Str,
  state_folders: [Text],
) -> Session {
  claim never uses files except [
    files.read,
    file_details.make_folder,
    io.save,
    io.remove,
    Session.open,
  ]

  // It only removes a folder that it has just made.
  claim before io.remove(removed, _) {
    removed == path and file_details.make_folder(path, _) returned _
  }

  file_details.make_folder(path, 0o700)
  throwaway_home = "{io.real_path(path)}/{Stage.home.folder}"
  record = Record { collection: originals.real_path, real_home, throwaway_home, state_folders }
  io.save("{path}/{record_name}", json.encode(record)) catch e {
    io.remove(path)
    fail e
  }

  Session.open(path)
}

pub fn Session.open(path: Path) -> Session {
  claim never uses files except [files.read, io.Folder.open_to_edit, io.Folder.lock]

  folder = io.Folder.open_to_edit(path)
  real_path = io.real_path(path)
  lock = folder.lock(wait: 0s) catch io.Error { reason: :busy, .. } {
    fail error.other("{real_path} is in use by another tryhome")
  }

  saved = folder.read(record_name) catch io.Error { reason: :missing, .. } {
    fail error.other("{real_path} isn't a tryhome session")
  }

  record = json.decode_saved<Record>(saved) catch e {
    fail error.other("{folder.name_of(record_name)} can't be read: {e}")
  }

  Session { path: real_path, record, folder, _lock: lock }
}

pub fn Session.collection(self) -> Collection {
  Collection.open(system.any_path(@record.collection))
}

// Everything is copied, so that no link or hard link leads back to an original.
pub fn Session.seed(self, originals: Collection, seeds: [Seed]) {
  @copy_in(:seeded, seeds, name => {
    originals.read(name) else fail error.other("{name} was removed while it was being copied")
  })
}

// Makes a fresh home from what was seeded, whatever has happened to the originals since.
pub fn Session.make_home(self, seeds: [Seed]) {
  @copy_in(:home, seeds, name => @folder.read(names.join(Stage.seeded.folder, name)))
}

// Keeps what an idle run left. Every run has its home at the same path, which programs often save.
pub fn Session.set_home_aside(self, stage: Stage) {
  claim never uses files except [io.Folder.rename_new]

  @folder.rename_new(Stage.home.folder, stage.folder)
}

// Puts what the program wrote on the disk, which few programs see to themselves.
pub fn Session.sync(self) {
  claim never uses files except [io.Folder.sync_tree]

  @folder.sync_tree()
}

// A copy only gets its name once it's whole and on the disk, or the rest would seem to be removed.
fn Session.copy_in<E>(self, stage: Stage, seeds: [Seed], read: fn(Str) -> List<u8> fails E) {
  // Each file is written anew, and none is linked.
  claim never uses files except [
    read,
    io.Folder.make_folders,
    io.Folder.save_new,
    io.Folder.sync_tree,
    io.Folder.rename_new,
  ]

  claim before io.Folder.rename_new(_, _, _, _) { io.Folder.sync_tree returned _ }

  @folder.make_folders("partial", mode: 0o700)
  for seed in seeds {
    if not tasks.yield_now() { fail @folder.error(stage.folder, :canceled) }

    path = names.join("partial", seed.name)
    if seed.is_folder {
      @folder.make_folders(path, mode: seed.mode | 0o700, durable: false)
    } else {
      @folder.save_new(path, read(seed.name), mode: seed.mode | 0o600, durable: false)
    }
  }

  @folder.sync_tree("partial")
  @folder.rename_new("partial", stage.folder)
}

// Why something in a home isn't compared.
pub table Skip | explanation: Str {
  link         | "it's a link"
  special      | "it isn't a plain file"
  unreadable   | "it can't be read"
}

pub data Listing { files: Set<Text> = Set(), skipped: Map<Text, Skip> = Map() }

// Links aren't followed, since the program chose where they lead.
pub fn Session.list(self, stage: Stage) -> Listing {
  // Until the second idle run is set aside, the home is one of theirs.
  if not Stage.all.all(each => @folder.exists(each.folder)) {
    fail error.other("{@path} is incomplete, and can only be discarded")
  }

  var listing = Listing {}
  entries = @folder.walk(stage.folder, enter: _ => true, on_failure: (name, e) => {
    if e.reason is not :denied { fail e }
    listing.skipped[name] = :unreadable
  })

  for entry in entries {
    match entry.stat.kind {
      :file => listing.files.add(entry.name)
      :folder => {}
      :link => listing.skipped[entry.name] = :link
      else => listing.skipped[entry.name] = :special
    }
  }

  listing
}

pub fn Session.damaged(self, name: Str) -> error.Error {
  error.other("{@path} is damaged: its copy of {name} has been changed")
}

// Returns none unless there's a plain file by that name.
pub fn Session.read(self, stage: Stage, name: Str) -> List<u8>? {
  path = names.join(stage.folder, name)
  stat = @folder.stat(path) catch io.Error { reason: :link, .. } { none }
  if stat?.kind is :file { @folder.read(path) } else { none }
}

// The permissions of a file or a folder.
pub fn Session.mode_of(self, stage: Stage, name: Str) -> Mode {
  path = names.join(stage.folder, name)
  details = file_details.metadata_in(@folder, path) else fail @folder.error(path, :missing)
  details.mode & 0o777
}

// The home goes first and all at once, so that a part of it is never reviewed. The record goes
// last, so that a removal that was cut short can be finished.
pub fn Session.discard(take self) {
  claim never uses files except [
    files.read,
    io.Folder.rename_new,
    io.Folder.remove,
    io.Folder.remove_tree,
    file_details.set_metadata,
    io.remove,
  ]

  @remove_tree("partial")
  if @folder.exists(Stage.home.folder) { @folder.rename_new(Stage.home.folder, "partial") }
  for name in @folder.list_names() {
    if name != record_name { @remove_tree(name) }
  }

  @folder.remove(record_name)
  io.remove(system.any_path(@path))
}

// Some programs leave read-only folders, whose contents can't be removed as they are.
fn Session.remove_tree(self, path: Str) {
  @folder.remove_tree(path) catch io.Error { reason: :denied, .. } {
    if @folder.stat(path)?.kind is :folder {
      file_details.set_metadata(@folder, path, mode: 0o700)
      for name in @folder.list_names(path) { @remove_tree(names.join(path, name)) }
    }

    @folder.remove(path)
  }
}
