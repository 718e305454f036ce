// The patterns in the user's rules. A * matches any run of characters, and a \ makes the next
// character plain.
import ./display

// One character of a pattern, and whether it came after a backslash.
pub type Symbol = bare(Char) | escaped(Char)

pub fn Symbol.char(self) -> Char {
  match self {
    :bare(char) | :escaped(char) => char
  }
}

// Returns none if the text ends in a backslash that has nothing to make plain.
pub fn symbols_of(text: Str) -> List<Symbol>? {
  var symbols = List<Symbol>(), is_escaping = false
  for char in text.chars {
    if is_escaping {
      symbols.push(:escaped(char))
      is_escaping = false
    } else if char == '\\' {
      is_escaping = true
    } else {
      symbols.push(:bare(char))
    }
  }

  if is_escaping { none } else { symbols }
}

// How to write the pattern that matches just this name.
pub fn escaped(name: Str) -> Text { name.replace(`\`, `\\`).replace("*", `\*`) }

// The plain text before the first star, and after each star.
pub data Pattern { start: Text, after_stars: List<Text> = [] }

// Names are matched as they're shown, so a tab in a pattern is read as it would be shown too.
pub fn Pattern.new(symbols: [Symbol]) -> Pattern {
  pieces = symbols.split_where(symbol => symbol is :bare('*')).map(piece => {
    var text = ""
    for symbol in piece { text.push_char(symbol.char()) }
    display.safe(text)
  })

  Pattern { start: pieces[0], after_stars: pieces[1..] }
}

pub fn Pattern.matches(self, name: Str) -> Bool {
  // With no star, it matches one name.
  claim if @after_stars.is_empty() { result == (name == @start) }

  ending = @after_stars.last() else return name == @start
  var rest = name.strip_prefix(@start) else return false

  // Taking each piece at its first place leaves the most room for the others.
  for piece in @after_stars[..@after_stars.size - 1] {
    rest = rest.cut_text(piece).1 else return false
  }

  rest.ends_with(ending)
}
