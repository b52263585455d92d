// Reads the indentation and the quotation marks that a line begins with.

const indentation = ascii_set(" \t>")

// A tab goes on to the next multiple of 4.
pub type Columns = Int where it >= 0

// `quotes` is how many >s there are, and `rest` is the rest of the line.
pub data Margin { width: Columns, quotes: Size, rest: Str }

// `filler` is what the margin is made of.
pub fn Margin.new(line: Str, filler: AsciiSet = indentation) -> Margin {
  claim result.width <= 4 * line.size

  rest = line.trim_start_chars(filler)
  margin = line.bytes[..line.size - rest.size]
  var width = 0
  for byte in margin {
    width += if byte == '\t' { 4 - width % 4 } else { 1 }
  }

  Margin { width, quotes: margin.count(byte => byte == '>'), rest }
}
