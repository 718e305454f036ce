// The user's own files, in a folder that's laid out like a home. People link these to a repository
// on purpose, so links are followed.
import error
import file_changes { Snapshot }
import file_details
import io
import system
import ./backups { Backup }
import ./names
import ./permissions { Mode }

pub type Collection { folder: Path, pub readonly real_path: Text }

pub fn Collection.open(folder: Path) -> Collection {
  real_path = io.real_path(folder)
  if io.stat(folder)?.kind is not :folder { fail io.error(folder, :not_folder) }
  Collection { folder, real_path }
}

fn Collection.path_of(self, name: Str) -> Path {
  if name.is_empty() { return @folder }

  (@folder.inside(name) else panic("a name has no dots or empty parts")).any_links()
}

// A file or a folder to copy into the throwaway home.
pub data Seed { name: Text, is_folder: Bool, mode: Mode }

// The name of what the user chose, however that's spelled. It's empty for the whole collection.
pub fn Collection.name_of(self, choice: Str) -> Text {
  names.below("", choice)
    else names.below(@real_path, choice)
    else names.below(@folder.display(), choice)
    else fail error.other("{choice} isn't inside {@real_path}")
}

// Lists what the user chose, with each folder before its contents.
pub fn Collection.seeds(self, chosen: [Text]) -> List<Seed> {
  var seeds = Map<Text, Seed>()
  for choice in chosen {
    name = @name_of(choice)
    if io.stat(@path_of(name)) is none { fail io.error(@path_of(name), :missing) }

    for folder in names.folders_above(name) { _ = @add_seed(edit seeds, folder) }
    @add_tree(edit seeds, name, [])
  }

  seeds.values()
}

// Returns false for what can't be copied, such as a socket or a link to nothing.
fn Collection.add_seed(self, edit seeds: Map<Text, Seed>, name: Str) -> Bool {
  details = file_details.metadata(@path_of(name), follow: true)
  if details is not some(found) or found.kind is not (:file | :folder) { return false }

  seeds[name] = Seed { name, is_folder: found.kind is :folder, mode: found.mode & 0o777 }
  true
}

// `above` has the folders that we're in, since a link may lead back to one.
fn Collection.add_tree(self, edit seeds: Map<Text, Seed>, name: Str, above: [io.Stat]) {
  stat = io.stat(@path_of(name)) catch io.Error { reason: :invalid, .. } { none }
  if stat is not some(found) or above.any(folder => folder.is_same_file(found)) {
    Log.line("tryhome: not seeding {name}, a link that leads nowhere or in a circle")
    return
  }

  if not name.is_empty() and not @add_seed(edit seeds, name) {
    Log.line("tryhome: not seeding {name}, which isn't a file or a folder")
  }

  if found.kind is not :folder { return }

  for entry in io.list_names(@path_of(name)) {
    // The collection's own history isn't a setting.
    if name.is_empty() and entry == ".git" { continue }
    @add_tree(edit seeds, names.join(name, entry), above + [found])
  }
}

// Returns none if there's no such file.
pub fn Collection.read(self, name: Str) -> List<u8>? {
  file = file_details.open_regular_file(@path_of(name)) catch io.Error {
    reason: :missing | :not_folder,
    ..,
  } {
    return none
  }

  file.read_all()
}

// What the collection has under a name, and the first linked folder that it's reached through.
pub data Original { contents: List<u8>?, link: Text? }

pub fn Collection.original(self, name: Str) -> Original {
  Original { contents: @read(name), link: @link_above(name) }
}

// Where a name leads, once every link has been followed. Returns none if that's nowhere that we can
// reach.
pub fn Collection.target_of(self, name: Str) -> Text? {
  io.real_path(@path_of(name)) catch io.Error {
    reason: :missing | :not_folder | :denied | :invalid,
    ..,
  } {
    none
  }
}

// What would go if the name were removed, which for a link is only the link.
pub fn Collection.place_of(self, name: Str) -> Text? {
  folder = try @target_of(names.folders_above(name).last() else "")
  names.join(folder, names.file_name(name))
}

// The first folder on the way to a name that's a link.
pub fn Collection.link_above(self, name: Str) -> Text? {
  for folder in names.folders_above(name) {
    match (try io.stat_no_follow(@path_of(folder))).kind {
      :link => return folder
      :folder => {}
      else => return none
    }
  }

  none
}

// Saves what a file was `seen` to hold beside it, or beside the link that it is.
pub fn Collection.back_up(self, name: Str, seen: [u8], withdrawn: Mode) -> Backup {
  claim never uses files except [files.read, Backup.save]
  claim if succeeds {
    any Backup.save(_, saved_as, _, contents, lost) returned _ {
      saved_as == "{names.file_name(name)}.orig" and contents == seen and lost == withdrawn
    }
  }

  folder = @path_of(names.folders_above(name).last() else "")
  original = file_details.open_regular_file(@path_of(name))
  Backup.save(folder, backups.name_for(names.file_name(name)), original, seen, withdrawn)
}

// Saves a file whole, unless it no longer has what was `seen`. `new_mode` is for a file that's new.
// One that exists loses the `withdrawn` permissions. Returns its mode if it had any of those.
pub fn Collection.replace(
  self,
  name: Str,
  seen: List<u8>?,
  contents: [u8],
  new_mode: Mode,
  withdrawn: Mode,
) -> Int? {
  claim never uses files except [
    Snapshot.replace_if_unchanged,
    permissions.restrict,
    permissions.Restriction.undo,
  ]

  claim before Snapshot.replace_if_unchanged(snapshot, _, bytes, _) {
    snapshot.bytes == seen and bytes == contents
  }

  claim if succeeds { Snapshot.replace_if_unchanged returned _ }

  // Nothing is saved over a file that couldn't be restricted first.
  claim before Snapshot.replace_if_unchanged(_, _, _, _) {
    seen is none or permissions.restrict(_, withdrawn) returned _
  }

  // A save takes its mode from the old file, so restricting that first never exposes the contents.
  // The old file outlives this if the save fails, or if it has other hard links.
  path = @path_of(name)
  restriction = if seen is none { none } else { permissions.restrict(path, withdrawn) }
  Snapshot { bytes: seen }.replace_if_unchanged(path, contents, new_mode | 0o600) catch e {
    if restriction is some(made) { made.undo() }
    fail e
  }

  made = try restriction
  made.undo()
  made.mode
}

// Removes a file, unless it no longer has what was `seen`. If it's a link, only the link goes.
pub fn Collection.remove(self, name: Str, seen: List<u8>?) {
  claim never uses files except [files.read, Snapshot.remove_if_unchanged, io.remove]
  claim before Snapshot.remove_if_unchanged(snapshot, _) { snapshot.bytes == seen }
  claim before io.remove(_, _) {
    any Collection.read(_, of) returned found { of == name and found == seen }
  }

  path = @path_of(name)
  if io.stat_no_follow(path)?.kind is not :link {
    return Snapshot { bytes: seen }.remove_if_unchanged(path)
  }

  if @read(name) != seen { fail io.error(path, :changed) }
  io.remove(path)
}

pub fn Collection.make_folder(self, name: Str, mode: Mode) {
  claim never uses files except [files.read, file_details.make_folder]

  if not io.exists(@path_of(name)) { file_details.make_folder(@path_of(name), mode | 0o700) }
}

// Puts a file, or its removal, on the disk. An earlier merge that failed may have left it only in
// memory.
pub fn Collection.sync(self, name: Str) {
  claim never uses files except [files.read, io.sync, io.sync_parent]

  for step in names.folders_above(name) + [Text(name)] {
    path = @path_of(step)
    io.sync_parent(path)  // Unlike `sync`, this passes over a folder that we can't read.
    stat = io.stat(path) else return
    if stat.kind is :file { io.sync(path) }
    io.sync_parent(system.any_path(io.real_path(path)))
  }
}
