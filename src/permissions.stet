// Makes an original as private as the program made its copy, which may now hold a secret.
import file_details
import io

pub type Mode = Int where 0 <= it <= 0o777

// The permissions that the program took away. If the file wasn't seeded, that's all that it lacks.
pub fn withdrawn(seeded: Mode?, session: Mode) -> Mode {
  // It's each one for group and others that the session's file lacks, unless the seeded copy did.
  claim every bit in 0..9 {
    has(result, bit) == (bit < 6 and not has(session, bit) and has(seeded else 0o777, bit))
  }

  (seeded else 0o777) & ~session & 0o077
}

spec fn has(mode: Int, bit: Int) -> Bool { (mode >> bit) & 1 == 1 }

// An open file that has been given a stricter `mode` than the one that it `had`.
pub type Restriction { file: io.File, had: FullMode, pub readonly mode: FullMode }

// With the bits such as set-group-ID, which are left as they are.
type FullMode = Int where 0 <= it <= 0o7777

// Returns none if the file has none of the permissions that it's to lose.
pub fn restrict(path: Path, lost: Mode) -> Restriction? {
  claim never uses files except [files.read, io.open_to_write, file_details.set_metadata]
  claim before io.open_to_write(create: creates) { not creates }

  // The file gains no permission, and loses just these.
  claim before file_details.set_metadata(mode: set) {
    any file_details.metadata_of(_) returned found { set == found.mode & ~lost }
  }

  details = try file_details.metadata(path, follow: true)
  if details.mode & lost == 0 { return none }

  file = io.open_to_write(path, create: false)
  had = FullMode(file_details.metadata_of(file).mode)
  mode = had & ~lost
  file_details.set_metadata(file, mode: mode)
  Restriction { file, had, mode }
}

// Gives the file that was opened its mode back. One that has replaced it since stays restricted.
pub fn Restriction.undo(self) {
  claim never uses files except [file_details.set_metadata]
  claim before file_details.set_metadata(mode: set) { set == @had }

  file_details.set_metadata(@file, mode: @had) catch e {
    Log.line("tryhome: the old file couldn't be given its mode back: {e}")
  }
}
