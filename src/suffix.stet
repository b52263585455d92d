// Finds the suffixes that name a part of an item, as in "figure 3b" and "section 2(a)(i)".
import ./phrase { has_accent_at }

const letters = ascii_set_where(byte => byte.is_letter())
pub const letters_and_digits = ascii_set_where(byte => byte.is_letter() or byte.is_digit())

// Returns where a suffix ends, if there's one after the number that ends at `start`.
pub fn end_at(text: Str, start: Size) -> Size? {
  require text.is_boundary(start)

  claim if result is some(end) { start < end and text.is_boundary(end) }

  var end = text.bytes.skip(start, letters)

  // A letter with an accent isn't one of these, however it's encoded.
  if end > start and has_accent_at(text, end) { end -= 1 }
  while text.get(end) == '(' {
    closing = text.bytes.skip(end + 1, letters_and_digits)
    if text.get(closing) != ')' { break }
    end = closing + 1
  }

  if end > start { end } else { none }
}

// The same for a suffix with no number of its own, where two letters would be a word.
pub fn lone_end_at(text: Str, start: Size) -> Size? {
  require text.is_boundary(start)

  claim if result is some(end) { start < end and text.is_boundary(end) }

  if text.bytes.skip(start, letters) > start + 1 { none } else { end_at(text, start) }
}
