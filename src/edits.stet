// Replaces parts of a text, and copies the rest of it.

// Byte offsets in the document.
pub data Span { start: Size, end: Size }

// Whether it's a part of the text that splits no character.
pub fn Span.is_in(self, text: Str) -> Bool {
  @start <= @end and text.is_boundary(@start) and text.is_boundary(@end)
}

pub fn Span.text_in(self, text: Str) -> Str {
  require @is_in(text)

  text[@start..@end]
}

pub spec fn are_apart(one: Span, other: Span) -> Bool {
  one.end <= other.start or other.end <= one.start
}

// The spans are parts of the text, in order, and don't overlap.
pub spec fn are_in_order(spans: [Span], text: Str) -> Bool {
  every i, span in spans {
    span.is_in(text) and every j in 0..i { spans[j].end <= span.start }
  }
}

pub data Edit { span: Span, text: Text }

pub fn apply(text: Str, edits: [Edit]) -> Text {
  proved require can_apply(edits, text)

  claim is_spliced(result, text, edits)

  var output = "", copied = 0
  for done, each in edits {
    invariant copied == end_of(edits, done) and text.is_boundary(copied)
    invariant output.bytes == written(text, edits, done)

    output.add(text[copied..each.span.start])
    output.add(each.text)
    copied = each.span.end
  }

  output.add(text[copied..])
  output
}

// The edits are to parts of the text, are in order, and don't overlap.
pub spec fn can_apply(edits: [Edit], text: Str) -> Bool {
  every i, each in edits {
    each.span.is_in(text) and end_of(edits, i) <= each.span.start
  }
}

// The output has each edit in the place of its span, and every other byte of the text as it was.
pub spec fn is_spliced(output: Str, text: Str, edits: [Edit]) -> Bool {
  can_apply(edits, text)
    and output.bytes == written(text, edits, edits.size) + text.bytes[end_of(edits, edits.size)..]
}

// The output up to the end of the first `count` edits.
spec fn written(text: Str, edits: [Edit], count: Int) -> [u8] {
  require can_apply(edits, text), 0 <= count <= edits.size

  if count == 0 { return [] }
  last = edits[count - 1]
  kept = text.bytes[end_of(edits, count - 1)..last.span.start]
  written(text, edits, count - 1) + kept + last.text.bytes
}

spec fn end_of(edits: [Edit], count: Int) -> Int {
  if edits.get(count - 1) is some(last) { last.span.end } else { 0 }
}
