// Reads how a line begins: its indentation, and whatever opens a quotation, an item or a note.
import ./numeral { digits }

pub const indentation = ascii_set(" \t")
const indentation_and_quotes = ascii_set(" \t>")
const indentation_and_markers = ascii_set(" \t>-*+.)0123456789")

pub type Columns = Int where it >= 0

// A tab goes on to the next multiple of 4.
pub fn next_column(column: Columns, byte: u8) -> Columns {
  require column <= Int.max_value() - 4

  claim column < result <= column + 4

  column + if byte == '\t' { 4 - column % 4 } else { 1 }
}

// `quotes` is how many >s there are, and `rest` is the rest of the line.
pub data Margin { width: Columns, quotes: Size, rest: Str }

// A line's indentation and its >s.
pub fn Margin.new(line: Str) -> Margin { Margin.made_of(line, indentation_and_quotes) }

pub fn Margin.before_quotes(line: Str) -> Margin { Margin.made_of(line, indentation) }

// All that a fence or a comment may follow and still begin its line. It's looser than a run of
// openers: it takes the characters of lists' markers in any order, with or without spaces.
pub fn Margin.with_markers(line: Str) -> Margin { Margin.made_of(line, indentation_and_markers) }

fn Margin.made_of(line: Str, filler: AsciiSet) -> Margin {
  claim result.width <= 4 * line.size and result.quotes <= line.size

  rest = line.trim_start_chars(filler)
  margin = line.bytes[..line.size - rest.size]
  var width = 0
  for byte in margin { width = next_column(width, byte) }

  Margin { width, quotes: margin.count(byte => byte == '>'), rest }
}

// A quotation's >, an item's marker or a note's label, and how many bytes it takes.
pub data Opener { kind: OpenerKind, size: Size }

pub type OpenerKind = quotation | item | note

// Returns the one that the text begins with.
pub fn opener_of(text: Str) -> Opener? {
  claim if result is some(opener) { opener.size >= 1 and text.is_boundary(opener.size) }

  if text.starts_with(">") { return Opener { kind: :quotation, size: 1 } }
  if list_marker(text) is some(marker) { return Opener { kind: :item, size: marker.size } }
  Opener { kind: :note, size: (try note_label(text)).size }
}

// How many quotations a line is in, counting one that follows another opener, as in "- > Text".
// Unlike Nesting, it reads past any indentation, since a style needn't have indented code.
pub fn quote_depth(line: Str) -> Size {
  var rest = line.trim_start_chars(indentation), depth = 0
  while opener_of(rest) is some(opener) {
    decreases rest.size

    if opener.kind is :quotation { depth += 1 }
    rest = rest[opener.size..].trim_start_chars(indentation)
  }

  depth
}

// Returns the bullet or the number that the text begins with, if it's written like a list item.
pub fn list_marker(text: Str) -> Str? {
  size = text.bytes.skip(0, digits)
  is_marker = match text.get(size) {
    some('-' | '*' | '+') => size == 0
    some('.' | ')') => size > 0
    else => false
  }

  if is_marker and text.get(size + 1) is some(' ' | '\t') { text[..size + 1] } else { none }
}

// Returns the footnote's label that the text begins with, such as "[^1]:" or "[^weir]:". Markdown's
// "[1]:" defines a link, so it only counts before a fence.
fn note_label(text: Str) -> Str? {
  if not text.starts_with("[") { return none }
  closing = try text.find(']')
  rest = (try text[closing + 1..].strip_prefix(":")).trim_start()
  is_note = text.starts_with("[^") or rest.starts_with("```") or rest.starts_with("~~~")
  if is_note { text[..closing + 2] } else { none }
}
