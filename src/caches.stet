// Tells churn by a file's name. A real session fills caches that no idle run touches, and gives its
// temporary files names that neither idle run used.
import ./churn { Churn }
import ./names

// Returns the folder of caches, logs or state that a file is in, if it's in one. The
// `state_folders` count whatever they're called.
pub fn folder_of(name: Str, state_folders: [Text]) -> Text? {
  names.folders_above(name).first_where(folder => {
    last = names.file_name(folder)
    state_folders.has(folder)
      or folder == ".local/state"
      or last is "cache" | "logs" | "__pycache__"
      or [".cache", "-cache", "_cache", "Cache"].any(ending => last.ends_with(ending))
  })
}

const file_endings: List<Text> = [
  ".cache", ".log", ".pid", ".swp", ".tmp", "history", ".lesshst", ".viminfo",
]

// A part of a name that a program makes up afresh for each run.
type Part = exactly(Text) | digits | any_word(size: Size)

pub type Classifier { made_up_names: Set<List<Part>>, state_folders: List<Text> }

// Takes the files that each idle run left. A pattern counts if both made up a name that fits it.
pub fn Classifier.new(
  first_idle: Set<Text>,
  second_idle: Set<Text>,
  state_folders: [Text] = [],
) -> Classifier {
  first = patterns(first_idle, other_run: second_idle)
  second = patterns(second_idle, other_run: first_idle)
  Classifier { made_up_names: first.intersection(second), state_folders }
}

// Returns none if the file has to be judged by its contents.
pub fn Classifier.churn(self, name: Str, is_seeded: Bool) -> Churn? {
  if folder_of(name, @state_folders) is not none
      or file_endings.any(ending => name.ends_with(ending)) {
    return :cache
  }

  words = words_of(name)
  if not is_seeded and @made_up_names.any(pattern => fits(pattern, words)) {
    :made_up
  } else {
    none
  }
}

fn patterns(files: Set<Text>, other_run: Set<Text>) -> Set<List<Part>> {
  shared_words = Set.of(other_run.keys().flat_map(name => words_of(name)))
  Set.of(
    files.difference(other_run)
      .map(name => words_of(name).map(word => part_for(word, shared_words)))
  )
}

fn part_for(word: Str, shared_words: Set<Text>) -> Part {
  if is_number(word) { return :digits }

  if shared_words.has(word) or not word_bytes.has(word[0]) {
    :exactly(word)
  } else {
    :any_word(word.size)
  }
}

fn fits(pattern: [Part], words: [Text]) -> Bool {
  pattern.size == words.size and every at, part in pattern {
    match part {
      :exactly(word) => words[at] == word
      :digits => is_number(words[at])
      :any_word(size) => words[at].size == size and word_bytes.has(words[at][0])
    }
  }
}

const word_bytes = ascii_set_where(c => c is 'a'..='z' | 'A'..='Z' | '0'..='9')

fn is_number(word: Str) -> Bool { word.bytes.all(byte => byte.is_digit()) }

// The runs of letters and digits in a name, and the runs between them.
fn words_of(name: Str) -> List<Text> {
  name.bytes.chunks_by(byte => word_bytes.has(byte)).map(run => run.utf8_lossy())
}
