// Decides which variables point into the throwaway home.
import ./names

// The usual home variables, and where each points below a home unless the user has moved it.
const usual: List<(Text, Text)> = [
  ("XDG_CONFIG_HOME", ".config"),
  ("XDG_DATA_HOME", ".local/share"),
  ("XDG_STATE_HOME", ".local/state"),
  ("XDG_CACHE_HOME", ".cache"),
]

// The folders that the throwaway home stands in for. The collection's path can have several
// spellings.
pub data RealHomes { collection: List<Text>, home: Text }

fn RealHomes.name_in_collection(self, path: Str) -> Text? {
  @collection.filter_map(folder => names.below(folder, path)).first()
}

// Returns none unless it's a full path in one of them.
fn RealHomes.name_of(self, path: Str) -> Text? {
  if not path.starts_with("/") { return none }

  @name_in_collection(path) else names.below(@home, path)
}

// The paths in them that these variables hold, alone or in a list.
pub fn RealHomes.paths_in(self, variables: Map<Text, Text>) -> List<Text> {
  variables.values()
    .flat_map(value => value.split(':').map(path => Text(path)) + [value])
    .filter(path => @name_of(path) is not none)
}

// `chosen` has the names that were seeded with all that's in them. `seeded` has every name that was
// copied, which includes the folders on the way to those. `channels` has the full paths that lead
// to a socket or a pipe, which can't be copied and so only work where they are.
pub data Homes {
  throwaway: Text,
  real: RealHomes,
  chosen: Set<Text>,
  seeded: Set<Text>,
  channels: Set<Text> = Set(),
}

// Whether a path with this name was seeded, or is inside a folder that was. It needn't exist.
fn Homes.covers(self, path: Str, name: Str) -> Bool {
  folders = names.folders_above(name)
  if @seeded.has(name) or folders.any(folder => @chosen.has(folder)) { return true }

  // Seeding all of a collection doesn't seed the rest of a home that's elsewhere.
  @chosen.has("")
    and (@real.name_in_collection(path) is not none or folders.any(folder => @seeded.has(folder)))
}

// Returns the variables to set to a single path, given those that we inherited.
pub fn redirections(inherited: Map<Text, Text>, homes: Homes) -> Map<Text, Text> {
  // HOME and the XDG folders are always set, whatever was inherited.
  claim result.get("HOME") == homes.throwaway
  claim result.has("XDG_CONFIG_HOME")
    and result.has("XDG_DATA_HOME")
    and result.has("XDG_STATE_HOME")
    and result.has("XDG_CACHE_HOME")

  // All that's set is the throwaway home, or begins with it.
  claim every _, path in result { is_in(homes.throwaway, path) }

  var moved = Map<Text, Text>.of_pairs(usual)
  for variable, value in inherited {
    if not value.has(':') and name_to_move(variable, value, homes) is some(name) {
      moved[variable] = name
    }
  }

  moved["HOME"] = ""
  Map.of(moved.entry_list(), entry => (entry.key, names.join(homes.throwaway, entry.value)))
}

spec fn is_in(folder: [u8], path: [u8]) -> Bool {
  folder.is_empty() or path == folder or (folder + "/").is_prefix_of(path)
}

// The names of the folders that the program is given for state and caches. One that is or holds its
// folder of settings is left out, as the home always does.
pub fn state_folders(inherited: Map<Text, Text>, real: RealHomes) -> List<Text> {
  // The usual variables move whatever is seeded, and with no home's path they're left as names.
  given = redirections(inherited, Homes { throwaway: "", real, chosen: Set(), seeded: Set() })
  config = given.get("XDG_CONFIG_HOME") else panic("it's always set")
  ["XDG_STATE_HOME", "XDG_CACHE_HOME"]
    .map(variable => copy (given.get(variable) else panic("it's always set")))
    .filter(folder => names.below(folder, config) is none)
}

// Returns the variables that hold a list of paths, as KUBECONFIG can, with each path moved as it
// would be alone.
pub fn moved_lists(inherited: Map<Text, Text>, homes: Homes) -> Map<Text, Text> {
  var moved = Map<Text, Text>()
  for variable, value in inherited {
    if homes.channels.has(value) { continue }

    paths = value.split(':').list()
    if paths.size < 2 or not paths.all(path => path.is_empty() or path.starts_with("/")) {
      continue
    }

    moved[variable] = paths
      .map(path => match name_to_move(variable, path, homes) {
        some(name) => names.join(homes.throwaway, name)
        none => Text(path)
      })
      .join(":")
  }

  moved
}

// Returns a path's name below the real home, unless the variable is to keep that path.
fn name_to_move(variable: Str, path: Str, homes: Homes) -> Text? {
  stays =
    variable is "PWD" | "OLDPWD" | "PATH" | "XDG_RUNTIME_DIR" or variable.starts_with("PKG_CONFIG")
  if stays { return none }

  name = try homes.real.name_of(path)
  if usual.any(each => each.0 == variable) { return name }
  if homes.channels.has(path) { return none }

  if names_settings(variable) or homes.covers(path, name) { name } else { none }
}

// Whether a variable tells some program where its settings are, which would lead it past HOME.
// Other paths in the real home, such as a toolchain's, have to go on working.
fn names_settings(variable: Str) -> Bool {
  variable.contains("CONFIG")
    or (variable.ends_with("RC") and not variable.ends_with("SRC"))
    or variable.ends_with("HISTFILE")
    or variable is "ZDOTDIR" | "GNUPGHOME"
}
