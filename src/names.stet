// Paths as text. A *name* is a path below a home folder, such as .config/tool/rc.

pub fn file_name(path: Str) -> Str {
  (folder, name) = path.cut_last('/')
  name else folder
}

// The folders on the way to a name, from the top down.
pub fn folders_above(name: Str) -> List<Text> {
  parts = name.split('/').list()
  List.filled_by(parts.size - 1, last => parts[..=last].join("/"))
}

pub fn join(folder: Str, name: Str) -> Text {
  if folder.is_empty() or name.is_empty() { folder + name } else { "{folder}/{name}" }
}

// Returns a path's name below `folder`, which is empty for the folder itself, or none if it's
// elsewhere. This goes by spelling, and follows no link.
pub fn below(folder: Str, path: Str) -> Text? {
  // No path that climbs is taken for one that's below.
  claim if path.parts('/').has("..") { result is none }

  if folder.starts_with("/") != path.starts_with("/") { return none }

  (top, parts) = (parts_of(folder), parts_of(path))
  if parts.has("..") or parts.first_items(top.size) != top { return none }

  parts[top.size..].join("/")
}

fn parts_of(path: Str) -> List<Str> { path.split('/').filter(part => part != "" and part != ".") }

expect folders_above("a/b/c") == ["a", "a/b"]
expect below("/home/ann/", "/home//ann/./a/b/") == "a/b"
expect below("", "./") == ""
expect below("/home/ann", each("/home/anna", "/home", "/home/ann/../bob", "home/ann/a")) is none
