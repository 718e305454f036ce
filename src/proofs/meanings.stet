// The steps that prove the claims in meanings.stet.
part of meanings

spec fn doubled(content: [u8], quote: u8) -> [u8] {
  first = content.first() else return []
  (if first == quote { [quote, quote] } else { [first] }) + doubled(content[1..], quote)
}

proof fn replace_doubles(content: [u8], quote: u8) {
  decreases content.size
  claim content.replace([quote], [quote, quote]) == doubled(content, quote)

  if content.find_bytes([quote]) is some(at) {
    replace_doubles(content[at + 1..], quote)
    doubles_no_other(content, quote, at)
  }
}

proof fn doubles_no_other(content: [u8], quote: u8, size: Int) {
  require 0 <= size <= content.size, every i in 0..size { content[i] != quote }
  decreases size
  claim doubled(content, quote) == content[..size] + doubled(content[size..], quote)

  if size > 0 { doubles_no_other(content[1..], quote, size - 1) }
}

proof fn doubling_is_reversible(a: [u8], b: [u8], quote: u8) {
  decreases a.size
  claim if doubled(a, quote) == doubled(b, quote) { a == b }

  if a.size > 0 and b.size > 0 { doubling_is_reversible(a[1..], b[1..], quote) }
}

// How many brackets a place in a meaning is inside, and which quote, or 0.
spec data Place { depth: Int, quote: u8 = 0 }

// Returns none at a comma, or a closing bracket, that's inside nothing.
spec fn step(place: Place, byte: u8) -> Place? {
  if place.quote != 0 {
    return if byte == place.quote { Place { depth: place.depth } } else { place }
  }

  match byte {
    '"' | '\'' => Place { depth: place.depth, quote: byte }
    '[' | '{' => Place { depth: place.depth + 1 }
    ']' | '}' => if place.depth > 0 { Place { depth: place.depth - 1 } } else { none }
    ',' => if place.depth > 0 { place } else { none }
    else => place
  }
}

spec fn walk(place: Place, text: [u8]) -> Place? {
  decreases text.size

  first = text.first() else return place
  next = step(place, first) else return none
  walk(next, text[1..])
}

// Whether it can't be taken for several items of a list, or for a part of one.
pub spec fn is_whole(meaning: [u8]) -> Bool {
  meaning.size > 0 and walk(Place { depth: 0 }, meaning) == Place { depth: 0 }
}

proof fn walk_joined(place: Place, a: [u8], b: [u8]) {
  decreases a.size
  claim walk(place, a + b) == if walk(place, a) is some(next) { walk(next, b) } else { none }

  if a.first() is some(first) and step(place, first) is some(next) { walk_joined(next, a[1..], b) }
}

proof fn walk_deeper(place: Place, text: [u8]) {
  decreases text.size
  claim if walk(place, text) is some(end) {
    walk(Place { ..place, depth: place.depth + 1 }, text) == Place { ..end, depth: end.depth + 1 }
  }

  if text.first() is some(first) and step(place, first) is some(next) {
    walk_deeper(next, text[1..])
  }
}

proof fn word_is_whole(word: [u8]) {
  decreases word.size
  claim if every byte in word { word_bytes.has(byte) } {
    walk(Place { depth: 0 }, word) == Place { depth: 0 }
  }

  if word.size > 0 { word_is_whole(word[1..]) }
}

proof fn quoted_is_whole(content: [u8], quote: u8) {
  require quote is '"' | '\''
  claim is_whole([quote] + doubled(content, quote) + [quote])

  walk_joined(Place { depth: 0 }, [quote] + doubled(content, quote), [quote])
}

proof fn brackets_are_whole(opening: u8, inside: [u8], closing: u8) {
  require opening is '[' | '{',
    closing is ']' | '}',
    walk(Place { depth: 1 }, inside) == Place { depth: 1 }
  claim is_whole([opening] + inside + [closing])

  walk_joined(Place { depth: 0 }, [opening], inside)
}

proof fn joined_is_level(items: [List<u8>]) {
  require every item in items { is_whole(item) }
  decreases items.size
  claim walk(Place { depth: 1 }, items.join(", ".bytes)) == Place { depth: 1 }

  if items.last() is some(last) {
    spec rest = items[..items.size - 1]
    joined_is_level(rest)
    walk_deeper(Place { depth: 0 }, last)
    walk_joined(Place { depth: 1 }, rest.join(", ".bytes), ", ")
    walk_joined(Place { depth: 1 }, rest.join(", ".bytes) + ", ", last)
  }
}

// A whole meaning doesn't begin with another and a comma.
proof fn has_no_comma(a: [u8], b: [u8]) {
  require is_whole(a), is_whole(b)
  claim not (a + ",").is_prefix_of(b)

  if (a + ",").is_prefix_of(b) { walk_joined(Place { depth: 0 }, a, b[a.size..]) }
}

proof fn joined_from_first(items: [List<u8>]) {
  require items.size > 1
  decreases items.size
  claim items.join(", ".bytes) == items[0] + ", " + items[1..].join(", ".bytes)

  if items.size > 2 { joined_from_first(items[..items.size - 1]) }
}

proof fn joining_is_reversible(a: [List<u8>], b: [List<u8>]) {
  require every item in a { is_whole(item) }, every item in b { is_whole(item) }
  decreases a.size
  claim if a.join(", ".bytes) == b.join(", ".bytes) { a == b }

  // Each text begins with its first item, and those end at the same place.
  if a.size > 1 { joined_from_first(a) }
  if b.size > 1 { joined_from_first(b) }
  if a.size > 0 and b.size > 0 and a.join(", ".bytes) == b.join(", ".bytes) {
    has_no_comma(a[0], b[0])
    has_no_comma(b[0], a[0])
    prove a[0].size == b[0].size
    joining_is_reversible(a[1..], b[1..])
  }
}
