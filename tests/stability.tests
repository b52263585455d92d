import renumber { Ambiguous, Series, Style }
import ./helpers { sections, style }

test "a wrapped range that would turn into a label is refused" {
  clauses = Series { ..sections, labels: [`{n} `] }
  text = "2 B\n1 A\n\nSee sections\n1–2 above."
  expect renumber.apply(text, Style { series: [clauses] }) fails Ambiguous { line: 5 }

  wrapped = Style { series: [Series { ..clauses, starts_paragraph: true }] }
  expect renumber.apply(text, wrapped).text == "1 B\n2 A\n\nSee sections\n2 and 1 above."
}

test "a range that would run into the next number is refused" {
  expect renumber.apply("2. B\n1. A\n3. C\nsections 1-2-3", style) fails Ambiguous { line: 4 }
}
