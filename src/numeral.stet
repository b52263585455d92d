// Reads and writes numbers such as 2.10, IV and B.3.
import ./edits { Span }
import ./numbering { Number, Part }
import ./phrase { is_inside_word }

pub const digits = ascii_set("0123456789")
const capitals = ascii_set_where(byte => byte is 'A'..='Z')
const lower_signs = ascii_set("ivxlcdm")

type SignValue = Int where 1 <= it <= 1000

const roman_signs: List<(SignValue, Text)> = [
  (1000, "M"),
  (900, "CM"),
  (500, "D"),
  (400, "CD"),
  (100, "C"),
  (90, "XC"),
  (50, "L"),
  (40, "XL"),
  (10, "X"),
  (9, "IX"),
  (5, "V"),
  (4, "IV"),
  (1, "I"),
]

// How the first part of a number is written. Later parts are always in digits, and so is 0.
// Letters are capitals, and go on from Z to AA and BB.
pub type Numerals = digits | upper_roman | lower_roman | letters

// A number as it's written. `number` is none if a part is too large for an Int.
pub data Numeral { span: Span, number: Number? }

pub fn read_at(text: Str, start: Size, numerals: Numerals) -> Numeral? {
  require text.is_boundary(start)

  claim if result is some(found) {
    start == found.span.start < found.span.end and text.is_boundary(found.span.end)
  }

  (first, first_end) = try first_part_at(text, start, numerals)
  var parts: List<Part?> = [first], end = first_end
  while text.get(end) == '.' and digits_at(text, end + 1) is some((part, part_end)) {
    parts.push(part)
    end = part_end
  }

  known = parts.filter_map(part => part)
  number: Number? = if known.size == parts.size { known } else { none }
  Numeral { span: Span { start, end }, number }
}

// Returns a part's value, and where it ends.
fn digits_at(text: Str, start: Size) -> (Part?, Size)? {
  require text.is_boundary(start)

  claim if result is some((_, end)) { start < end and text.is_boundary(end) }

  end = text.bytes.skip(start, digits)
  if end == start { none } else { (text.bytes[start..end].parse_digits(10), end) }
}

fn first_part_at(text: Str, start: Size, numerals: Numerals) -> (Part?, Size)? {
  require text.is_boundary(start)

  claim if result is some((_, end)) { start < end and text.is_boundary(end) }

  if numerals is :digits { return digits_at(text, start) }

  // Other numerals have no sign for 0. No other digits may pass for one of them, since a large
  // number would fill the memory when it was written back.
  if digits_at(text, start) is some((part, digits_end)) {
    return if part == 0 { (part, digits_end) } else { none }
  }

  end = if numerals is :lower_roman {
    text.bytes.skip(start, lower_signs)
  } else {
    text.bytes.skip(start, capitals)
  }

  if end == start { return none }

  // "IIb" is a part of II, but "In" and "Ice" are words.
  has_suffix = numerals is :upper_roman and text.get(end) is some('a'..='e')
  if is_inside_word(text, if has_suffix { end + 1 } else { end }) { return none }

  written = text[start..end]
  value = if numerals is :letters {
    letters_value(written[0], written.size)
  } else {
    roman_value(written.upper_ascii())
  }

  if value > 0 and write_first_part(value, numerals) == written { (value, end) } else { none }
}

// These two may return anything for what isn't a numeral, so the caller writes the value back.
fn letters_value(letter: u8, count: Size) -> Int { (count - 1) * 26 + (Int(letter) - 'A') + 1 }

fn roman_value(written: Str) -> Part {
  var rest = written, total: Part = 0
  for (value, sign) in roman_signs {
    invariant rest.size <= written.size and total <= 1000 * (written.size - rest.size)

    while rest.strip_prefix(sign) is some(after) {
      invariant rest.size <= written.size and total <= 1000 * (written.size - rest.size)

      rest = after
      total += value
    }
  }

  total
}

pub fn write(number: Number, numerals: Numerals) -> Text {
  var text = write_first_part(number[0], numerals)
  for part in number[1..] { text.add(".{part}") }
  text
}

fn write_first_part(part: Part, numerals: Numerals) -> Text {
  if part == 0 { return "0" }
  match numerals {
    :digits => "{part}"
    :upper_roman => roman(part)
    :lower_roman => roman(part).lower_ascii()
    :letters => "{Char('A' + u8((part - 1) % 26))}".repeat(part.ceil_div(26))
  }
}

fn roman(part: Part) -> Text {
  var text = "", rest = part
  for (value, sign) in roman_signs {
    text.add(sign.repeat(rest / value))
    rest %= value
  }

  text
}
