// A number that's written as only a quantity would be is never a member of a list.
import ./helpers { rewritten }

// Here 4 becomes 2, 2 becomes 3, and 3 becomes 4.
test rewritten {
  "in section 3 and 2,500 patients" => "in section 4 and 2,500 patients"
  "rose from section 2 to 4%"       => "rose from section 3 to 4%"
}

test "a quantity is left alone, whatever joins it to a reference" {
  reference = each("section 2", "sections 2–4", "sections 2, 3", "sections 2 and 3b", "§2 (a b)")
  joiner = each(", ", " and ", ", or\n", " to ", " – ")
  quantity = each("4%", "2.5%", "3,000", "4,250,000", "12,345.6")
  rest = "{joiner}{quantity}{each(" more", ".")}"
  expect rewritten(reference + rest) == rewritten(reference) + rest
}

test "a list with no spaces isn't taken for a quantity" {
  expect rewritten("sections 4,100 and 2,3") == "sections 2,??100 and 3,4"
  expect rewritten("sections 2–3,100,101") == "sections 3–4,??100,??101"
  expect rewritten("[1, 2,100]") == "[??1, ??2,??100]"
}
