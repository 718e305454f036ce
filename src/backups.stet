// Saves a copy of an original beside it, before a merge changes or removes that.
import file_changes { PendingFile, SaveOptions }
import file_details
import io
import system { OpenFile }
import ./names
import ./permissions { Mode }

pub fn name_for(original: Str) -> Text { "{original}.orig" }

// A copy that's on the disk. It `is_new` unless it was there already. While it's held, no other
// merge can come to rely on it, or remove it.
pub type Backup {
  pub readonly real_path: Text,
  folder: io.Folder,
  name: Text,
  is_new: Bool,
  _lock: io.Lock,
}

// Saves `contents` as `name` in the folder at `place`, with the permissions of `original`, less
// those `withdrawn`. Whatever has that name may be the user's own, so it's never replaced.
pub fn Backup.save(
  place: Path,
  name: Str,
  original: io.File,
  contents: [u8],
  withdrawn: Mode,
) -> Backup {
  claim never uses files except [
    files.read,
    io.Folder.open_to_edit,
    io.Folder.lock,
    io.Folder.sync,
    save_new,
  ]

  // All of the contents have been saved under that name, or else were found there and synced.
  claim if succeeds {
    (any save_new(_, saved_as, _, bytes, _) returned _ { saved_as == name and bytes == contents })
      or ((any io.Folder.read(_, path) returned found { path == name and found == contents })
        and io.Folder.sync(_, name) returned _
        and io.Folder.sync(_, "") returned _)
  }

  claim if succeeds {
    result.name == name and (not result.is_new or save_new returned _)
  }

  real_path = names.join(io.real_path(place), name)
  folder = io.Folder.open_to_edit(place)
  lock = folder.lock()
  mask = 0o777 & ~withdrawn
  is_new = not has_copy(folder, name, original, contents, mask)
  if is_new {
    save_new(folder, name, original, contents, mask)
  } else {
    folder.sync(name)
    folder.sync()
  }

  Backup { real_path, folder, name, is_new, _lock: lock }
}

// Whether just the file that's wanted is there, as after a merge that was cut short. It's no copy
// if the original is a link to it.
fn has_copy(folder: io.Folder, name: Str, original: io.File, contents: [u8], mask: Mode) -> Bool {
  found = file_details.metadata_in(folder, name) else return false
  source = file_details.metadata_of(original)
  found.kind is :file
    and not found.is_same_file(source)
    and found.mode == source.mode & mask
    and folder.read(name) == contents
}

// The file only gets its name once it's whole, has its permissions, and is on the disk.
fn save_new(folder: io.Folder, name: Str, original: io.File, contents: [u8], mask: Mode) {
  claim never uses files except [
    files.read,
    file_changes.with_uncommitted_file_in,
    OpenFile.write_at,
    file_details.copy_permissions,
    PendingFile.commit,
  ]
  claim before file_changes.with_uncommitted_file_in(_, path, options, _) {
    path == name and options.overwrite is :nothing
  }

  claim before PendingFile.commit(_) {
    (any OpenFile.write_at(_, at, bytes) returned _ { at == 0 and bytes == contents })
      and file_details.copy_permissions(mask: mask) returned true
  }

  claim if succeeds { PendingFile.commit returned _ }

  options = SaveOptions { mode: 0o600, overwrite: :nothing }
  file_changes.with_uncommitted_file_in(folder, name, options, draft => {
    fill(draft.file, original, contents, mask)
    draft.commit()
  })
}

fn fill(draft: OpenFile, original: io.File, contents: [u8], mask: Mode) {
  draft.write_at(0, contents) catch reason { fail original.error(reason) }

  // Under another group, the same mode would let other people in.
  if not file_details.copy_permissions(original, draft, mask) { fail original.error(:denied) }
}

// Leaves the folder as it was, for an original that wasn't changed after all.
pub fn Backup.undo(self) {
  claim never uses files except [io.Folder.remove]
  claim before io.Folder.remove(_, path, _) { @is_new and path == @name }

  if not @is_new { return }

  @folder.remove(@name) catch e {
    Log.line("tryhome: a copy that isn't needed couldn't be removed: {e}")
  }
}
