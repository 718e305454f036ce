// Replaces parts of a text, and leaves the rest as it is. Every merge by settings or by lines ends
// here.

pub data Span { from: Size, end: Size } where from <= end

pub fn Span.at(position: Size) -> Span { Span { from: position, end: position } }

pub fn Span.one(position: Size) -> Span { Span { from: position, end: position + 1 } }

pub fn Span.of(self, text: [u8]) -> [u8] { text[@from..@end] }

pub fn Span.is_empty(self) -> Bool { @from == @end }

// Puts `text` in the place of `span`. An empty span inserts, and an empty text removes.
pub data Splice { span: Span, text: List<u8> = [] }

pub fn are_in_order(splices: [Splice], text_size: Size) -> Bool {
  splices.all(splice => splice.span.end <= text_size)
    and every i in 1..splices.size { splices[i - 1].span.end <= splices[i].span.from }
}

spec fn is_spliced(splices: [Splice], position: Int) -> Bool {
  any splice in splices { splice.span.from <= position < splice.span.end }
}

spec fn growth(splice: Splice) -> Int { splice.text.size - (splice.span.end - splice.span.from) }

// Where the byte at `position` ends up, once the splices before it have been made.
spec fn moved(splices: [Splice], position: Int) -> Int {
  position + splices.sum(splice => if splice.span.end <= position { growth(splice) } else { 0 })
}

pub fn apply(text: [u8], splices: [Splice]) -> List<u8> {
  require are_in_order(splices, text.size)

  // Every byte outside the splices is kept, in its place, and nothing else is added.
  claim every position, byte in text {
    is_spliced(splices, position) or result.get(moved(splices, position)) == byte
  }

  claim result.size == text.size + splices.sum(splice => growth(splice))

  var spliced = List<u8>(), kept_from: Size = 0
  for done, splice in splices {
    invariant every earlier in splices[..done] { earlier.span.end <= kept_from }
    invariant spliced.size == kept_from + splices[..done].sum(earlier => growth(earlier))

    invariant every position in 0..kept_from {
      is_spliced(splices, position)
        or spliced.get(moved(splices[..done], position)) == text[position]
    }

    spliced.extend(text[kept_from..splice.span.from])
    spliced.extend(splice.text)
    kept_from = splice.span.end
  }

  spliced.extend(text[kept_from..])
  spliced
}
