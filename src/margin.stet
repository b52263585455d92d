// Reads the indentation and the quotation marks that a line begins with.

const indentation = ascii_set(" \t>")

// What can come before the text of an item of a list.
pub const bullets = ascii_set(" \t>-*+.)0123456789")

pub type Columns = Int where it >= 0

// A tab goes on to the next multiple of 4.
pub fn next_column(column: Columns, byte: u8) -> Columns {
  require column <= Int.max_value() - 4

  claim column < result <= column + 4

  column + if byte == '\t' { 4 - column % 4 } else { 1 }
}

// `quotes` is how many >s there are, and `rest` is the rest of the line.
pub data Margin { width: Columns, quotes: Size, rest: Str }

// `filler` is what the margin is made of.
pub fn Margin.new(line: Str, filler: AsciiSet = indentation) -> Margin {
  claim result.width <= 4 * line.size and result.quotes <= line.size

  rest = line.trim_start_chars(filler)
  margin = line.bytes[..line.size - rest.size]
  var width = 0
  for byte in margin { width = next_column(width, byte) }

  Margin { width, quotes: margin.count(byte => byte == '>'), rest }
}
