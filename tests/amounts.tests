// A number that's written as only an amount would be is never a member of a list.
import renumber { Ambiguous, markdown }
import ./helpers { in_book, outcome, outcome_under, rewritten }

test rewritten {
  "in section 3 and 2,500 patients" => "in section 4 and 2,500 patients"
  "rose from section 2 to 4%"       => "rose from section 3 to 4%"
}

test "an amount is left alone, whatever joins it to a reference" {
  reference = each("section 2", "sections 2–4", "sections 2, 3", "sections 2 and 3b", "§2 (a b)")
  joiner = each(", ", " and ", ", or\n", " to ", " – ")
  amount = each("4%", "2.5%", "3,000", "4,250,000", "12,345.6")
  rest = "{joiner}{amount}{each(" more", ".")}"
  expect rewritten(reference + rest) == rewritten(reference) + rest
}

test "a list with no spaces isn't taken for an amount" {
  expect rewritten("sections 4,100 and 2,3") == "sections 2,??100 and 3,4"
  expect rewritten("sections 2–3,100,101") == "sections 3–4,??100,??101"
  expect rewritten("[1, 2,100]") == "[??1, ??2,??100]"
}

// 2 becomes 1, 3 becomes 2, and 1 becomes 3.
const headings = "## 2 A / ## 3 B / ## 1 C"

expect outcome(headings, markdown) == "## 1 A / ## 2 B / ## 3 C"

fn under_headings(prose: Str) -> Text { outcome_under(headings, prose) }

test under_headings {
  "- Rent is in section 2 and\n\t3% is added." => "- Rent is in section 1 and\n\t3% is added."
  ">Rent is in section 2 and\n>3% is added."   => ">Rent is in section 1 and\n>3% is added."
  "See section 2 and\u{a0}3,500 more."         => "See section 1 and\u{a0}3,500 more."
}

test "an amount after a singular's word is left alone, and reported if it could be a list" {
  prose = "The figure 1,200 is too high, and the figure 2% is too low."
  ordered = "Figure 1: a / Figure 2: b / {prose}"
  expect outcome("Figure 2: a / Figure 1: b / {prose}", markdown)
    == "{ordered} ¦ line 5: can't tell whether figure 1 is meant"
  expect outcome(ordered, markdown) == ordered
}

const amounts: List<Text> = ["3%", "2.5%", "3,500", "1,002,003", "2,345.6", "1,200%"]

const spaces: List<Text> = [
  "\t",
  "\u{a0}",
  "\u{202f}",
  " \t",
  "\n",
  "\r\n",
  "\n\t",
  "\n>",
  "\n> \t",
  "\n>>",
  "\n>\u{a0}",
]

test "any white space before an amount does as well as a space" {
  reference = each("section 2", "sections 2, 3", "sections 2–3", "§2 (a b)", "sections 2a, b")
  joiner = each(",", " and", ", or", " to", " –", ";")
  for amount in amounts {
    expected = under_headings(">>{reference}{joiner} {amount} more")
    expect expected.contains(" {amount} more")
    for space in spaces {
      expect under_headings(">>{reference}{joiner}{space}{amount} more")
        == expected.replace(" {amount} more", "{space}{amount} more")
    }
  }
}

test "an amount comes out as it was written after any singular's word, wherever that stands" {
  before = each("section ", "§", "§ ", "> Section\n>", "§2–§", "§§2 (a b) through section\t")
  for amount in amounts {
    for after in [" more", "."] {
      (text, _) = under_headings(before + amount + after).cut_text(" ¦")
      expect text == under_headings(before + "x").trim_suffix("x") + amount + after
    }
  }
}

// Notes 1 to 98 keep their numbers, and so does 101. 99 and 100 swap, 102 is duplicated, and the
// second of those becomes 103.
fn doubts(prose: Str) -> List<Text> {
  labels = List.filled_by(103, at => "[^{min(at + 1, 102)}]:").join("\n")
  result = renumber.apply("notes 1–98 and 100\n\n{prose}\n\n{labels}", markdown)
  expect result.text.contains("\n\n{prose}\n\n")
  result.problems
    .filter(problem => problem.kind is not :duplicate_label)
    .map(problem => "{problem.kind} {problem.number} at {problem.line}")
}

test "each part of an amount is reported if it would stand for another label" {
  parts = [each("1", "99", "999"), each("100", "101", "102"), each("101", "103", "500")]
  doubtful = parts.filter(part => part is "99" | "100" | "102" | "103")
  expect doubts("note {parts.join(",")}.") == doubtful.map(part => "doubtful_number {part} at 3")
  expect doubts("note\n{parts.join(",")} a") == doubtful.map(part => "doubtful_number {part} at 4")
  expect doubts("note {parts.join(",")}% and note {parts[0]}%") == []
}

test "an amount's part is reported in its place among the line's other problems" {
  expect doubts("note 99,101; note ??5; note 1,100; note 1; 99") == [
    "doubtful_number 99 at 3",
    "marked_reference 5 at 3",
    "doubtful_number 100 at 3",
    "doubtful_number 99 at 3",
  ]
}

test "an amount's part is judged in the chapter where it stands, if its series restarts" {
  expect in_book("1. A / [2] note 1,200 / [1]:\n[2]: / 2. B / note 1,200 / [1]:")
    == "1. A / [1] note 1,200 / [2]:\n[1]: / 2. B / note 1,200 / [1]:"
      + " ¦ line 3: can't tell whether note 1 is meant"
}

test under_headings {
  "sections 2,300." => "sections 1,??300. ¦ line 7: refers to section 300, which is missing"
  "section 2,3000." => "section 1,??3000. ¦ line 7: refers to section 3000, which is missing"
  "section 2,3."    => "section 1,2."
}

test "a list that would come to look like an amount is refused" {
  labels = List.filled_by(99, at => "## {at + 3} A\n").join("") + "## 1 A\n## 2 A\n"
  expect renumber.apply("section 3,2.\n\n{labels}", markdown) fails Ambiguous { line: 1 }
}
