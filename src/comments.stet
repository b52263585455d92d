// Finds where an HTML comment ends.

pub const opening = "<!--"
const closing = "-->"

// Returns where a comment ends, if one opens at `start`. As in Markdown, one that doesn't begin its
// line has to end in its paragraph, since "<!--" may only be mentioned there.
pub fn end_at(text: Str, start: Size, begins_line: Bool) -> Size? {
  require start <= text.size

  claim if result is some(end) { start < end <= text.size }

  if not text.bytes[start..].starts_with(opening) { return none }

  // The dashes can be shared, as in "<!-->". A comment that's left open mustn't be closed by a
  // later one's end.
  rest = text.bytes[start + 2..]
  body = rest[..rest.find_bytes(opening) else rest.size]
  size = try body.find_bytes(closing) + closing.size
  if not begins_line and body[..size].split('\n').any(is_blank) { return none }
  start + 2 + size
}

fn is_blank(line: [u8]) -> Bool { line.all(byte => byte.is_space() or byte == '>') }
