import ./helpers { texts_of }

fn is_match(pattern: Str, name: Str) -> Bool? { Pattern(try symbols_of(pattern)).matches(name) }

test is_match {
  "font", "font"               => true
  "font", "Font"               => false
  "font", "fonts"              => false
  "font", "a font"             => false
  "[Window] *", "[Window] a/b" => true
  "[Window] *", "W a"          => false
  "a?", "ab"                   => false
  "ab*ba", "aba"               => false
  `\*.md`, "*.md"              => true
  `\*.md`, "a.md"              => false
  `\\*`, `\a`                  => true
  `\é*é`, "éé"                 => true
  "a\tb", "a    b"             => true
  `a\`, "a"                    => none
}

fn model(pattern: [u8], name: [u8]) -> Bool {
  if pattern.is_empty() { return name.is_empty() }
  if pattern[0] == '*' {
    return any skipped in 0..=name.size { model(pattern[1..], name[skipped..]) }
  }

  at = if pattern[0] == '\\' { 1 } else { 0 }
  name.first() == pattern[at] and model(pattern[at + 1..], name[1..])
}

test "every short pattern matches the names that a plain search finds" {
  names = texts_of(["a", "*", `\`], 4)
  for pattern in texts_of(["a", "*", `\*`, `\\`], 5) {
    for name in names { expect is_match(pattern, name) == model(pattern, name) }
  }
}
