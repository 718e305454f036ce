// How names and lines are shown. They come from the program, so they're made safe for a terminal.
import printf

// As in `[user] name` or `editor.font.size`.
pub fn setting_name(key: [List<u8>]) -> Text {
  separator = if key[0].starts_with("[") { " " } else { "." }
  safe(key.join(separator.bytes).utf8_lossy())
}

// One line of a value. A CR at its end is written as vim writes it.
pub fn shown(line: [u8]) -> Text {
  end = if line.find_last_where(byte => byte != '\r') is some(last) { last + 1 } else { 0 }
  safe(line[..end].utf8_lossy()) + "^M".repeat(line.size - end)
}

pub fn safe(text: Str) -> Text { printf.replace_control_chars(text.replace("\t", "    ")) }
