// A number that's written as only a quantity would be is never a member of a list.
import renumber { markdown }
import ./helpers { in_book, rewritten }

// Here 4 becomes 2, 2 becomes 3, and 3 becomes 4.
test rewritten {
  "in section 3 and 2,500 patients" => "in section 4 and 2,500 patients"
  "rose from section 2 to 4%"       => "rose from section 3 to 4%"
}

test "a quantity is left alone, whatever joins it to a reference" {
  reference = each("section 2", "sections 2–4", "sections 2, 3", "sections 2 and 3b", "§2 (a b)")
  joiner = each(", ", " and ", ", or\n", " to ", " – ")
  quantity = each("4%", "2.5%", "3,000", "4,250,000", "12,345.6")
  rest = "{joiner}{quantity}{each(" more", ".")}"
  expect rewritten(reference + rest) == rewritten(reference) + rest
}

test "a list with no spaces isn't taken for a quantity" {
  expect rewritten("sections 4,100 and 2,3") == "sections 2,??100 and 3,4"
  expect rewritten("sections 2–3,100,101") == "sections 3–4,??100,??101"
  expect rewritten("[1, 2,100]") == "[??1, ??2,??100]"
}

// 2 becomes 1, 3 becomes 2, and 1 becomes 3.
const headings = "## 2 A / ## 3 B / ## 1 C / "

fn outcome(prose: Str) -> Text {
  in_book(headings + prose, markdown).trim_prefix("## 1 A / ## 2 B / ## 3 C / ")
}

test outcome {
  "- Rent is in section 2 and\n\t3% is added." => "- Rent is in section 1 and\n\t3% is added."
  ">Rent is in section 2 and\n>3% is added."   => ">Rent is in section 1 and\n>3% is added."
  "See section 2 and\u{a0}3,500 more."         => "See section 1 and\u{a0}3,500 more."
}

test "an amount after a singular's word is left alone, and reported if it could be a list" {
  prose = "The figure 1,200 is too high, and the figure 2% is too low."
  ordered = "Figure 1: a / Figure 2: b / {prose}"
  expect in_book("Figure 2: a / Figure 1: b / {prose}", markdown)
    == "{ordered} ¦ line 5: can't tell whether figure 1 is meant"
  expect in_book(ordered, markdown) == ordered
}
