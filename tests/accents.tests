// A combining accent is a part of its word.
import ./helpers { rewritten_markdown }

test "a word's ending isn't a reference" {
  prose = each("Une r\u{e9}section 4.", "Une re\u{301}section 4.")
  expect rewritten_markdown(prose) == prose
}
