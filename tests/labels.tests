import renumber { Row, Series, Style }
import ./helpers { notes, outcome, readme_sections, renumbered, sections, style }

test "a heading is as deep as its old number" {
  expect renumbered("4. A\n9.9 B\n1.1 C\n1.1.7 D\n2. E") == "1. A\n1.1 B\n1.2 C\n1.2.1 D\n2. E"
}

test "a depth marker overrules the old number, and counts from the highest numbered heading" {
  expect renumbered("# Title\n## 2.1 A\n### 5 B\n## 7 C") == "# Title\n## 1 A\n### 1.1 B\n## 2 C"
}

test "a depth marker can be a character other than #" {
  wiki = Style { series: [Series { ..readme_sections, labels: [`{=} {n} `] }, notes] }
  expect outcome("== 2 A / === 9 B / == 1 C / See sections 9 and 1.", wiki)
    == "== 1 A / === 1.1 B / == 2 C / See sections 1.1 and 2."
}

test "a line that only begins with a number is left alone" {
  text = each("", "1984 was a year", "3.5% more", "#3 bus", "a 3. b", "99999999999999999999. x")
  expect renumbered(text) == text
}

test "indentation, line endings and a byte order mark are kept" {
  expect renumbered("\u{feff}7. É\r\n\t Figure 03: x\r\n\r\n5.")
    == "\u{feff}1. É\r\n\t Figure 1: x\r\n\r\n2."
}

test "a series can ask that its labels start a paragraph" {
  wrapped = Style { series: [Series { ..sections, starts_paragraph: true }] }
  expect renumber.apply("5. A\n5.5 B\nIt was\n1984. Then\n \n9. C", wrapped).text
    == "1. A\n1.1 B\nIt was\n1984. Then\n \n2. C"
}

test "the table has every label, by series and then by line" {
  expect renumber.apply("Figure 07: x\n1. A\n4. B", style).table == [
    Row { series: "section", old_number: "1", new_number: "1", line: 2 },
    Row { series: "section", old_number: "4", new_number: "2", line: 3 },
    Row { series: "figure", old_number: "07", new_number: "1", line: 1 },
  ]
}
