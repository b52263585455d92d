// Reads and writes numbers such as 2.10.
import ./edits { Span }
import ./numbering { Number }

const digits = ascii_set("0123456789")

// A number as it's written. `number` is none if a part is too large for an Int.
pub data Numeral { span: Span, number: Number? }

pub fn read_at(text: Str, start: Size) -> Numeral? {
  var end = text.bytes.skip(start, digits)
  if end == start { return none }
  var parts: List<Int?> = [text[start..end].to_int()]
  while text.get(end) == '.' and text.get(end + 1) is some('0'..='9') {
    part_start = end + 1
    end = text.bytes.skip(part_start, digits)
    parts.push(text[part_start..end].to_int())
  }

  number: Number? = if parts.has(none) { none } else { parts.filter_map(part => part) }
  Numeral { span: Span { start, end }, number }
}

pub fn write(number: Number) -> Text { number.map(part => "{part}").join(".") }
