// Finds where one block of text gives way to another with no empty line between them, as the items
// of a list do. A reference that ran on into the next block would take a number from it.
import ./grammar { Grammar }
import ./margin { Columns, Margin, list_marker, quote_depth }
import ./nesting { code_indentation }

const closers = ascii_set(".)")

// What has to be remembered of the lines so far. Nesting follows lists too, but takes each marker
// for an item, as Markdown does. Here any style's "4." may instead be the end of a wrapped
// reference.
pub type Blocks {
  // The last line, if its block can go on to another.
  open_line: Str? = none,
  quotes: Size = 0,

  // The column in which the text of the current list item starts, or 0 outside a list.
  item_column: Columns = 0,

  // The number of the last numbered item at each indentation.
  item_numbers: Map<Columns, Size> = Map(),
}

pub fn Blocks.new() -> Blocks { Blocks {} }

pub spec fn Blocks.is_open(self) -> Bool { @open_line is not none }

pub fn Blocks.close(edit self) { @open_line = none }

// A line that has a label begins a block, and is never an item of a list.
pub fn Blocks.add_labeled(edit self, line: Str, can_wrap: Bool) {
  from line

  @begin(line)
  @open_line = if can_wrap { line } else { none }
}

// Returns whether a line with no label carries on the block before it.
pub fn Blocks.add_prose(edit self, line: Str, grammar: Grammar) -> Bool {
  from line

  claim if result { old @open_line is not none }

  margin = Margin(line)
  ends_block = margin.rest.is_blank() or is_heading(margin.rest, grammar)
  marker = list_marker(margin.rest)
  carries_on = @open_line is some(previous)
    and not ends_block
    and quote_depth(line) <= @quotes
    and not (marker is some(text) and @begins_item(text, margin, previous, grammar))
  if not carries_on {
    @begin(line)
    if marker is some(text) {
      @item_column = margin.width + text.size + 1
      if number_of(text) is some(number) { @item_numbers[margin.width] = number }
    }
  }

  @open_line = if ends_block { none } else { line }
  carries_on
}

fn Blocks.begin(edit self, line: Str) {
  @quotes = quote_depth(line)
  @item_column = min(@item_column, Margin(line).width)
}

// If not, it may end a wrapped reference, such as "section 4." or "sections 3 - 5".
fn Blocks.begins_item(self, marker: Str, margin: Margin, previous: Str, grammar: Grammar) -> Bool {
  if marker is "-" | "*" | "+" {
    return grammar.style.skips_code or @item_column > 0 or not ends_in_digit(previous)
  }

  number = number_of(marker) else return false
  is_beside_item = margin.width < @item_column
  is_in_turn = @item_numbers.get(margin.width) is some(last) and last <= number <= last + 1
  (is_beside_item and is_in_turn)
    or ((is_beside_item or number == 1) and not grammar.awaits_number(previous))
}

fn number_of(marker: Str) -> Size? { Size.of(try marker.trim_end_chars(closers).to_int()) }

fn ends_in_digit(line: Str) -> Bool { line.trim_end().bytes.last() is some('0'..='9') }

// Whether it begins with one of the style's depth markers, as a heading with no number does.
pub fn is_heading(text: Str, grammar: Grammar) -> Bool {
  first = text.get(0) else return false
  grammar.patterns.any(each => each.labels.any(label => label.depth_marker == first))
    and text.bytes.first_where(byte => byte != first) is some(' ' | '\t')
}

// In Markdown, a heading can't be four columns in. That's counted from the edge of the page, so
// such a line needn't be indented code, and may be a paragraph of an item or a note.
pub fn allows_depth_marker(line: Str, grammar: Grammar) -> Bool {
  not grammar.style.skips_code or Margin(line).width < code_indentation
}
