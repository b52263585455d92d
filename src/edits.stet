// Replaces parts of a text, and copies the rest of it.

// Byte offsets in the document.
pub data Span { start: Size, end: Size }

// Whether it's a part of the text that splits no character.
pub fn Span.is_in(self, text: Str) -> Bool {
  @start <= @end and text.is_boundary(@start) and text.is_boundary(@end)
}

pub fn Span.text_in(self, text: Str) -> Str {
  require @is_in(text)

  text[@start..@end]
}

pub spec fn are_apart(one: Span, other: Span) -> Bool {
  one.end <= other.start or other.end <= one.start
}

// The spans are parts of the text, in order, and don't overlap.
pub spec fn are_in_order(spans: [Span], text: Str) -> Bool {
  every i, span in spans {
    span.is_in(text) and every j in 0..i { spans[j].end <= span.start }
  }
}

pub data Edit { span: Span, text: Text }

// The edits may come in any order, but mustn't overlap.
pub fn apply(text: Str, take edits: List<Edit>) -> Text {
  edits.sort_by_int(each => each.span.start)
  var output = "", copied = 0
  for each in edits {
    output.add(text[copied..each.span.start])
    output.add(each.text)
    copied = each.span.end
  }

  output.add(text[copied..])
  output
}
