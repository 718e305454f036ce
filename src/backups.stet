// Saves a copy of an original beside it, before a merge changes or removes that.
import file_changes { SaveOptions }
import file_details
import io
import system { OpenFile }
import ./permissions { Mode }

pub fn name_for(original: Str) -> Text { "{original}.orig" }

// Saves `contents` as `name` in `folder`, with the permissions of `original`, less those
// `withdrawn`. Whatever has that name may be the user's own, so it's never replaced.
pub fn save(folder: io.Folder, name: Str, original: io.File, contents: [u8], withdrawn: Mode) {
  options = SaveOptions { mode: 0o600, overwrite: :nothing }
  file_changes.with_uncommitted_file_in(folder, name, options, draft => {
    fill(draft.file, original, contents, withdrawn)
    draft.commit()
  })
}

fn fill(draft: OpenFile, original: io.File, contents: [u8], withdrawn: Mode) {
  draft.write_at(0, contents) catch reason { fail original.error(reason) }

  // Under another group, the same mode would let other people in.
  if not file_details.copy_permissions(original, draft, mask: 0o777 & ~withdrawn) {
    fail original.error(:denied)
  }
}
