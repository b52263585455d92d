// A combining accent is a part of its word.
import renumber { Numerals, Series, Style }
import unicode
import ./helpers { rewritten_markdown, sections }

test "a word's ending isn't a reference" {
  prose = each("Une r\u{e9}section 4.", "Une re\u{301}section 4.")
  expect rewritten_markdown(prose) == prose
}

// Each ~ is a place for a letter, and each N for a number.
const places: List<Text> = [
  "~section N",
  "a~section N",
  "~ section N",
  "~§N",
  "section ~",
  "section ~le",
  "section N~",
  "sections N and ~tude",
  "sections N~ and N",
  "§N; ~",
  "## N~ x\n\n§NE",
]

test "a text is read alike whether its letters are composed or not" {
  (numerals, number) =
    each((Numerals.digits, "4"), (:upper_roman, "IV"), (:lower_roman, "iv"), (:letters, "E"))
  style = Style { series: [Series { ..sections, numerals }] }
  place = each(places).replace("N", number)
  for letter in "éÉíÍÎçệǕйάがガ한≠".chars {
    text = "## {number} A\n\n{place.replace("~", "{letter}")}"
    composed = renumber.apply(text, style)
    decomposed = renumber.apply(unicode.nfd(text), style)
    expect decomposed.text == unicode.nfd(composed.text)
    expect decomposed.problems == composed.problems
  }
}
