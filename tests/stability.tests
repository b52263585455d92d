import renumber { Ambiguous, Series, Style }
import ./helpers { sections, style }

test "a wrapped range that would turn into a label is refused" {
  clauses = Series { ..sections, labels: [`{n} `] }
  text = "2 B\n1 A\n\nSee sections\n1–2 above."
  expect renumber.apply(text, Style { series: [clauses] }) fails Ambiguous { line: 5 }

  wrapped = Style { series: [Series { ..clauses, starts_paragraph: true }] }
  expect renumber.apply(text, wrapped).text == "1 B\n2 A\n\nSee sections\n2 and 1 above."
}

test "a range that would run into the next number is refused" {
  expect renumber.apply("2. B\n1. A\n3. C\nsections 1-2-3", style) fails Ambiguous { line: 4 }
}

const scraps: List<Text> = [
  "1", "2", "3", "0", "1.1", "2.1", "9223372036854775807", ".", ". ", " ", "\n", "\n\n", "\r\n",
  "\n1. ", "\n2. ", "\n3. ", "\n2.1 ", "\n## 2 ", "\n[2]:", "\n[1]:", "\nFigure 2:", "section ",
  "sections ", "section 1", "sections 1–3", "§", "§2", "figure ", "[", "]", "[1]", "[1–2]", ":",
  "–", "-", " to ", ", ", " and ", " or ", "??", "?", "a", "(b)", "é", "見", ">",
]

test "any jumble is either refused, or keeps its marks and settles at once" (picks: List<u8>) {
  text = picks.map(pick => scraps[Int(pick) % scraps.size]).join("")
  first = renumber.apply(text, style) catch Ambiguous(_) { return }
  second = renumber.apply(first.text, style)
  expect second.text == first.text
  expect second.table.map(row => row.old_number) == first.table.map(row => row.new_number)
  expect second.problems.all(problem => problem.kind is :marked_reference)
  expect second.problems.size
    == first.problems.count(problem => problem.kind is not :duplicate_label)
}
