// A heading with no depth marker may be a whole clause, whose references wrap as they do in prose.
import random
import renumber { Series, Style }
import ./helpers { figures, notes, outcome, renumbered, sections, spaced_out }

const clauses = Series { ..sections, labels: [`{n}. `, `{n.n} `], starts_paragraph: true }
const lease = Style { series: [clauses, notes] }

fn in_lease(text: Str) -> Text { renumber.apply(text, lease).text }

test "a reference wraps out of a numbered clause" {
  opening = "1. The tenant pays as set out in section\n"
  result = renumber.apply(
    "{opening}3 of this lease.\n\n3. Rent is due monthly.\n\n2. Repairs are shared.",
    lease,
  )

  expect result.text
    == "{opening}2 of this lease.\n\n2. Rent is due monthly.\n\n3. Repairs are shared."
  expect result.problems == []
}

// Many of these have a number that would look like a label at the start of a line.
const sentences: List<Text> = [
  "Pay as in section 3 of this lease.",
  "See section 3.",
  "Section 3.1 applies.",
  "See section 9.",
  "See sections 2 and 3.",
  "See section 2, 3.",
  "So section 2, 3.1 and 3 apply.",
  "In section 2, 3 people sign.",
  "See sections 2 to 3.",
  "See sections 2 - 3.1 too.",
  "See sections 2 (on repairs), 3.1 (on late rent) or 3.",
  "See § 3a. It has notes [7, 8 and 9].",
]

// An "and" that has a line break isn't moved to the end of its list, so it counts as a comma here.
fn meaning(clause: Str) -> (Text, List<Text>) {
  others = "3. Rent\n3.1 Late rent\n\n2. Repairs\n\n[8]: A\n[7]: B"
  result = renumber.apply("5. Terms\n{clause}\n\n{others}", lease)
  (
    result.text.words().list().join(" ").replace(" and", ","),
    result.problems.map(problem => "{problem.kind} {problem.series} {problem.number}").sorted(),
  )
}

test "where a clause is wrapped doesn't change what its references point to" (seed: Int) {
  var rng = random.new(seed)
  for label in ["6.", "5.1", "5a.", "5A."] {
    for sentence in sentences {
      line_break = ["\n", "\r\n", " \n   "][rng.below(3)]
      wrapped = sentence.words().map(word => [" ", line_break][rng.below(2)] + word).join("")
      expect meaning(label + wrapped) == meaning("{label} {sentence}")
    }
  }
}

test "a label can come straight after a clause whose references don't reach it" {
  ending = each("rent,", "rent, and", "up to", "as in §1", "as in §1; and", "as in §1,")
  expect in_lease("1. A\n1.7 Pay {ending}\n1.4 Repair") == "1. A\n1.1 Pay {ending}\n1.2 Repair"
}

test "a label that's written like a reference can come straight after a clause" {
  style = Style { series: [Series { ..clauses, labels: [`Section {n}. `] }] }
  expect renumber.apply("Section 7. Pay, and\nSection 4. Repair", style).text
    == "Section 1. Pay, and\nSection 2. Repair"
}

test "a blank line keeps a title apart from what follows it" {
  expect in_lease("4. This section\n\n4 people") == "1. This section\n\n4 people"
  expect in_lease("4. This section\n\n4.1 Rent") == "1. This section\n\n1.1 Rent"
}

test "a heading with a depth marker ends with its line" {
  heading = each("## N", "## N A\n## Na")
  rest = " On this section\n4 people"
  expect renumbered(heading.replace("N", "4") + rest) == heading.replace("N", "1") + rest
}

test "a year on a note's second line isn't a heading" {
  text = "1. A\n\nSee [1].\n\n[1]: Smith, Mills, London,\n1990. Page 4."
  result = renumber.apply(text, lease)
  expect result.text == text and result.problems == []
  expect result.table.map(row => row.series) == ["section", "note"]
}

test "a reference that wraps onto a note's second line isn't a heading" {
  expect outcome("2. A\n2.1 B / See [1] and section 2.1. / [1]: See section\n2.1 for more.", lease)
    == "1. A\n1.1 B / See [1] and section 1.1. / [1]: See section\n1.1 for more."
}

const illustrated = Style {
  series: [
    Series { ..clauses, labels: clauses.labels + [`{#} {n} `, `Section {n}: `] },
    Series { ..notes, starts_paragraph: true },
    Series { ..figures, labels: [`Figure {n}:`, `{n} `], starts_paragraph: true },
  ],
}

test "a note's or a caption's second line is read as its third would be" {
  label = each("[7]:", "[7a]:", "Figure 7:", "Figure 7b:")
  ending = each("London,", "see section", "sections 1 and", "§1,")
  line_break = each("\n", "\r\n", "\n  ")
  for line in ["1990. Page 4.", "3. A", "3.1 a", "3a. A", "3A. A", "??3a. A", "1. A\n3. B"] {
    text = "3. A\n3.1 B / 1. C / §3A / {label} ¦{ending}{line_break}{line}"
    second = renumber.apply(spaced_out(text), illustrated)
    third = renumber.apply(spaced_out(text).replace("¦", "\n¦"), illustrated)
    expect second.text == third.text.replace("\n¦", "¦")
    expect second.table == third.table
    expect second.problems.map(each => each.number) == third.problems.map(each => each.number)
  }
}

test "only a heading that begins with its number needs a blank line after a note or a caption" {
  label = each("[1]: a", "Figure 1: a")
  next = each("\n@. A", "## @ A", "Section @: A", "## @ A\n2. B")
  expect outcome("{label}\n{next.replace("@", "7")}", illustrated)
    == outcome("{label}\n{next.replace("@", "1")}", illustrated)
  expect outcome("[7]: a\n[8]: b\n9 c", illustrated) == "[1]: a\n[2]: b\n1 c"
  expect renumbered("{label}\n7. A") == "{label}\n1. A"
}
