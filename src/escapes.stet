// Undoes the backslash escapes of TOML and YAML.

// Reads the escape that `rest` has after its backslash, if its letter is one of `letters`. Returns
// the character as UTF-8, and how many bytes it took.
pub fn read(rest: [u8], letters: Str) -> (List<u8>, Size)? {
  letter = try rest.first()
  if not letters.bytes.has(letter) { return none }

  digits = digits_after(letter)
  code = if digits == 0 { code_of(letter) } else { try rest.slice(1, 1 + digits)?.parse_digits(16) }
  char = try Char.of(try u32.of(code))
  (concat(["{char}"]), 1 + digits)
}

table digits_after(letter: u8) -> Size {
  'x'  => 2
  'u'  => 4
  'U'  => 8
  else => 0
}

fn code_of(letter: u8) -> Int {
  match letter {
    '0' => 0x00
    'a' => 0x07
    'b' => 0x08
    't' => 0x09
    'n' => 0x0a
    'v' => 0x0b
    'f' => 0x0c
    'r' => 0x0d
    'e' => 0x1b
    'N' => 0x85
    '_' => 0xa0
    'L' => 0x2028
    'P' => 0x2029
    else => Int(letter)
  }
}

expect read("u00e9!", "u") == (concat(["é"]), 5)
expect read(each("", "q", "u00e", "ud800", "U00110000", "u+0e9"), "uU") is none
