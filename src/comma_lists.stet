// Takes an item out of a list that has commas, such as a JSON object or TOML's inline table.
import ./splice { Span, Splice }
import ./text_lines { blank, indent_at }

// `comma` is the one after the item, and `comment` is what begins a comment. An item that has its
// lines to itself takes them with it.
pub fn removal(text: [u8], item: Span, comma: Size?, comment: Str) -> List<Splice> {
  var end = text.skip(item.end, blank), splices = List<Splice>()
  if comma is some(at) {
    if at == end {
      end = text.skip(at + 1, blank)
    } else {
      splices.push(Splice { span: Span { from: at, end: at + 1 } })
    }
  }

  from = item.from
  span = if text_lines.is_first_on_line(text, from) and is_line_over(text, end, comment) {
    Span { from: from - indent_at(text, from).size, end: text_lines.next_line(text, end) }
  } else {
    Span { from, end }
  }

  splices + [Splice { span }]
}

pub fn is_line_over(text: [u8], position: Size, comment: Str) -> Bool {
  rest = text[text.skip(position, blank)..]
  rest.starts_with("\n") or rest.starts_with("\r\n") or rest.starts_with(comment)
}
