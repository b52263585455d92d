// Follows Markdown's quotations, lists and notes. Four columns of indentation make code at the
// margin, but not in an item or a note whose own text is indented that far.
import ./margin { Columns, Margin, next_column, opener_of }

// Markdown takes a line that's indented this far as code, whatever is on it.
pub const code_indentation = 4

// Where the lines of an item, a note or some indented code begin.
pub data Indent { quotes: Size, column: Columns }

// Whether a line is blank, or goes on at this indentation.
pub fn Indent.holds(self, line: Str) -> Bool {
  var column = 0, quotes = 0
  for byte in line.bytes {
    if byte == '>' and quotes < @quotes {
      quotes += 1
    } else if not byte.is_space() {
      return quotes == @quotes and column >= @column
    }

    column = next_column(column, byte)
  }

  true
}

// The items and notes that are open, outermost first.
pub type Nesting { items: List<Indent> = [] }

pub fn Nesting.new() -> Nesting { Nesting {} }

pub fn Nesting.innermost(self) -> Indent? { @items.last() }

pub data LineStart {
  // On a note's first line, how far its label goes, and how the text after it counts as indented.
  label_size: Size = 0,
  note: Indent = Indent { quotes: 0, column: 0 },

  // If the line is four columns beyond the text of its item or note, where such code begins.
  indented_code: Indent? = none,
}

// Takes the next line.
pub fn Nesting.add(edit self, line: Str) -> LineStart {
  claim line.is_boundary(result.label_size)
  claim result.note.column <= 4 * result.label_size and result.note.quotes <= result.label_size

  var start = LineStart {}
  if Margin(line).rest.is_blank() { return start }

  // "* * *" isn't three lists.
  may_have_bullet = not Margin.with_markers(line).rest.is_blank()
  var at = 0, column = 0, quotes = 0, text_column = 0, depth = 0
  while line.get(at) is some(byte) {
    invariant column <= 4 * at and text_column <= 4 * at and quotes <= at <= line.size

    if byte is ' ' | '\t' {
      column = next_column(column, byte)
      at += 1
      continue
    }

    while @items.get(depth) is some(item) and item.quotes == quotes and item.column <= column {
      text_column = item.column
      depth += 1
    }

    if column - text_column >= code_indentation {
      start.indented_code = Indent { quotes, column: text_column + code_indentation }
      break
    }

    opener = opener_of(line[at..]) else break
    match opener.kind {
      :quotation => {
        at += 1
        column += 1
        quotes += 1
        text_column = column + 1
        continue
      }
      :item => {
        if not may_have_bullet { break }
        at += opener.size
        column += opener.size
        text_column = column + 1
      }
      :note => {
        // A note's text counts as indented by four columns, however long its label is.
        at = line.size - line[at + opener.size..].trim_start().size
        text_column += code_indentation
        column = text_column
        start = LineStart { label_size: at, note: Indent { quotes, column } }
      }
    }

    @items.truncate(depth)
    @items.push(Indent { quotes, column: text_column })
    depth += 1
  }

  @items.truncate(depth)
  start
}
