import renumber { InvalidStyle, Problem, Series, Style }
import ./helpers { figures, renumbered, rewritten, style }

test rewritten {
  "See section 4."                   => "See section 2."
  "SECTION\n  2, then §3 and § 4"    => "SECTION\n  3, then §4 and § 2"
  "sections 2, 3, and 4"             => "sections 3, 4, and 2"
  "sections 4,2"                     => "sections 2,3"
  "section 2, 3 or 4"                => "section 3, 4 or 2"
  "(section 2, 4)"                   => "(section 3, 2)"
  "See sections 1 and 6, 3–4."       => "See sections 1 and 6, 4 and 2."
  "In section 2, 4 people"           => "In section 3, 4 people"
  "In sections 2 and 3, 4 people"    => "In sections 3 and 4, 4 people"
  "intersection 4, résection 4"      => "intersection 4, résection 4"
  "見section 4"                      => "見section 2"
  "in this section\n\n4 people came" => "in this section\n\n4 people came"
}

test "notes are numbered by first mention, and those without one come last" {
  expect renumbered("a[1] b[4] c[2, 1]\n[1]: A\n[2]: C\n[3]: X\n[4]: B")
    == "a[1] b[2] c[3, 1]\n[1]: A\n[3]: C\n[4]: X\n[2]: B"
}

test "a caption's references may wrap, but a heading with a depth marker ends with its line" {
  expect renumbered("## 4 On figure 7 and this section\n4 people\nFigure 7: as in section\n4")
    == "## 1 On figure 1 and this section\n4 people\nFigure 1: as in section\n1"
}

test "a reference to a missing label is marked, and doesn't get the label that takes its number" {
  first = renumber.apply("1. A\n3. C\nsections 2 and 3", style)
  expect first.text == "1. A\n2. C\nsections ??2 and 2"
  expect first.problems
    == [Problem { kind: :reference_to_missing, series: "section", number: "2", line: 3 }]

  second = renumber.apply(first.text, style)
  expect second.text == first.text
  expect second.problems == [Problem { ..first.problems[0], kind: :marked_reference }]
}

test "duplicated labels get numbers of their own, and references to them are marked" {
  result = renumber.apply("a[1] b[2]\n[1]: A\n[1]: B\n[2]: C", style)
  expect result.text == "a[??1] b[1]\n[2]: A\n[3]: B\n[1]: C"
  expect result.problems.map(problem => "{problem}") == [
    "line 1: refers to note 1, which is labeled more than once",
    "line 2: note 1 is labeled more than once",
    "line 3: note 1 is labeled more than once",
  ]
}

test "a number that's too large for a label is missing, and the rest of its list is updated" {
  expect rewritten("sections 99999999999999999999 and 4") == "sections ??99999999999999999999 and 2"
}

test "the caller chooses the mark, but it has to be one that can be read back" {
  expect renumber.apply("[7]", Style { ..style, mark: "LOST:" }).text == "[LOST:7]"
  expect renumber.apply("[7]", Style {
    ..style,
    mark: each("", "0", ".", " ?"),
  }) fails InvalidStyle { .. }
}

test "where two patterns match, the longer one wins" {
  plates = Series { ..figures, name: "plate", labels: [], references: [`figure {n} of the atlas`] }
  series: List<Series> = if each(true, false) { [figures, plates] } else { [plates, figures] }
  expect renumber.apply("figure 3 of the atlas", Style { series }).problems[0].series == "plate"
}

test "a marked number is never a label" {
  expect renumbered("## ??3 A\nSee section 3.") == "## ??3 A\nSee section ??3."
}

test "a list that ends its clause is read whole" {
  end = each(".", ";", "?", "!", ")", "]", " \n")
  expect rewritten("section 2, 4{end}") == "section 3, 2{end}"
}
