// After a singular, a dash that's written as a pause in the sentence doesn't make a range.
import renumber { Style, markdown }
import ./helpers { rewritten_markdown, style }

test "a table's title isn't the end of a range" {
  result = renumber.apply("Table 2: a\n\nTable 1: b\n\nSee Table 1 - 2020 results.", markdown)
  expect result.text == "Table 1: a\n\nTable 2: b\n\nSee Table 2 - 2020 results."
  expect result.problems == []
}

const pauses: List<Text> = ["—", "—\n", " - ", " – ", " -- ", " –\n", "\n– ", "\u{a0}–  "]

test "what follows a pause is left alone, wherever in a singular's list it comes" {
  reference = each("section 2", "§3b", "§2–4", "section 1 or 2", "§2 (x)", "§1 (x) and 3")
  rest = each(pauses) + each("4", "1.5", "2020", "3–4") + each(".", " more")
  expect rewritten_markdown(reference + rest) == rewritten_markdown(reference) + rest
}

test "a plural, or a pattern that something closes, makes a range with a spaced dash or an em dash" {
  dash = each(pauses)
  expect rewritten_markdown("sections 2{dash}3 say") == "sections 3{dash}4 say"
  expect renumber.apply("[^7{dash}8]\n\n[^7]:\n[^8]:", markdown).text.starts_with("[^1{dash}2]")
}

test "words and unspaced dashes make a range after a singular" {
  dash = each("–", "-", "--", "–\n", "\u{2212}", " to ", " through ")
  expect rewritten_markdown("section 2{dash}3 say") == "section 3{dash}4 say"
}

fn with_dash(dash: Str) -> Text {
  renumber.apply("§7{dash}8\n7. A\n8. B", Style { ..style, dashes: [dash] }).text.lines()[0]
}

test with_dash {
  " — "        => "§1 — 8"
  " \u{2212} " => "§1 \u{2212} 8"
  " bis "      => "§1 bis 2"
  " .. "       => "§1 .. 2"
}
