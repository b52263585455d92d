// Reads the indentation and the quotation marks that a line begins with.

const indentation = ascii_set(" \t>")

// `quotes` is how many >s the line has, and `rest` is what comes after its margin.
pub data Margin { width: Size, quotes: Size, rest: Str }

pub fn Margin.new(line: Str) -> Margin {
  rest = line.trim_start_chars(indentation)
  margin = line.bytes[..line.size - rest.size]
  Margin { width: margin.size, quotes: margin.count(byte => byte == '>'), rest }
}
