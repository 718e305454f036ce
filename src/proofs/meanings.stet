part of meanings

spec fn doubled(content: [u8], quote: u8) -> [u8] {
  first = content.first() else return []
  (if first == quote { [quote, quote] } else { [first] }) + doubled(content[1..], quote)
}

proof fn replace_doubles(content: [u8], quote: u8) {
  decreases content.size
  claim content.replace([quote], [quote, quote]) == doubled(content, quote)

  match content.find_bytes([quote]) {
    some(at) => {
      replace_doubles(content[at + 1..], quote)
      prove every i in 0..at { content[i] != quote } by {
        prove not appears_at(content, [quote], i)
      }

      doubles_no_other(content, quote, at)
    }
    none => {
      prove every i in 0..content.size { content[i] != quote } by {
        prove not appears_at(content, [quote], i)
      }

      doubles_no_other(content, quote, content.size)
    }
  }
}

proof fn doubles_no_other(content: [u8], quote: u8, size: Int) {
  require 0 <= size <= content.size, every i in 0..size { content[i] != quote }
  decreases size
  claim doubled(content, quote) == content[..size] + doubled(content[size..], quote)

  if size > 0 { doubles_no_other(content[1..], quote, size - 1) }
}

proof fn doubling_is_reversible(a: [u8], b: [u8], quote: u8) {
  decreases a.size
  claim if doubled(a, quote) == doubled(b, quote) { a == b }

  if a.size > 0 and b.size > 0 { doubling_is_reversible(a[1..], b[1..], quote) }
}
