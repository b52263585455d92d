import ./helpers { renumbered, rewritten }

test rewritten {
  "sections 2a and 4bis"     => "sections 3a and 2bis"
  "sections 2(a)(1), 4(3)"   => "sections 3(a)(1), 2(3)"
  "sections 2a–c, e and 4"   => "sections 3a–c, e and 2"
  "sections 2(a)–(c) or 4"   => "sections 3(a)–(c) or 2"
  "section 2a and a 4"       => "section 3a and a 4"
  "section 2a, then, 4 or 2" => "section 3a, then, 4 or 2"
  "section 2(see §4)"        => "section 3(see §2)"
  "section 4a–4c"            => "section 2a–2c"
  "sections 2b–3a"           => "sections 3b–4a"
  "sections 2b–5a"           => "sections 3b–4, 2 and 5a"
  "sections 8b, 9a–9c"       => "sections ??8b, ??9a–??9c"
}

test "a lettered heading or caption keeps in step with the references to it" {
  expect renumbered("## 3 A\n## 3a B\nSee section 3a.") == "## 1 A\n## 1a B\nSee section 1a."
  expect renumbered("Figure 5: A\nFigure 5b: B") == "Figure 1: A\nFigure 1b: B"
  expect renumbered("## 3 A\n## 1a B\nSee section 1a.") == "## 1 A\n## ??1a B\nSee section ??1a."
  expect renumbered("## 3D printing") == "## 3D printing"
}

test "a heading such as 2A keeps in step with the references to it" {
  expect renumbered("## 2 A\n## 2A B\n## 1 C\n## 1A D\nSee sections 2A and 1A.")
    == "## 1 A\n## 1A B\n## 2 C\n## 2A D\nSee sections 1A and 2A."
}

test "a lettered note is a mention, in its place among the others" {
  expect renumbered("[2a]: part\n\nSee [1].\n[1]: A\n[2]: B")
    == "[1a]: part\n\nSee [2].\n[2]: A\n[1]: B"
}

test "whatever suffix a reference has, it still names the same heading" {
  suffix = each("a", "z", "A", "Z", "bis", "AA", "(a)", "(1)(b)", "A(2)")
  (before, after) = each(("## ", " "), ("", ". "), ("Figure ", ": "))
  gap = each("\n", "\n\n", "\nSome prose.\n")
  noun = if before == "Figure " { "figure" } else { "section" }
  (first, second) = each(("2", "1"), ("7", "9"), ("1", "2"))
  expect renumbered(outline(before, after, gap, noun, first, second, suffix))
    == outline(before, after, gap, noun, "1", "2", suffix)
}

fn outline(
  before: Str,
  after: Str,
  gap: Str,
  noun: Str,
  first: Str,
  second: Str,
  suffix: Str,
) -> Text {
  numbers = [first + "", first + suffix, second + "", second + suffix]
  numbers.map(number => "{before}{number}{after}Title{gap}").join("")
    + "See {noun} {second}{suffix} and {noun} {first}{suffix}."
}

test "a heading that may begin with a word only changes if the text refers to it" {
  words = "## 3D printing\n## 2nd try\n## 401(k) plans\n"
  expect renumbered("## 3 A\n{words}section 3(d)") == "## 1 A\n{words}section 1(d)"
  expect renumbered("## 3 A\n## 3A B\n## 3B C\nsection 3a")
    == "## 1 A\n## 1A B\n## 1B C\nsection 1a"
  expect renumbered("## 3A B\nsection 3A") == "## ??3A B\nsection ??3A"
  expect rewritten("sections 2 and\n4A. Then") == "sections 3 and\n2A. Then"
}

test "a heading such as 1A moves with the others, though only 2A is referred to" {
  expect renumbered("## 2 A\n## 2A B\n## 1 C\n## 1A D\nSee section 2A.")
    == "## 1 A\n## 1A B\n## 2 C\n## 2A D\nSee section 1A."
}

test "headings such as 2A and 2B all stay with their sections, whichever is referred to" {
  (a, b) = each(("A", "B"), ("bis", "ter"), ("(a)", "(b)"))
  other_parts = each("{a}", "{b}", "{a} {b}")
  cited = each(a, b)
  (first, second) = each(("2", "1"), ("7", "1"), ("7", "9"))
  draft = with_parts(first, "{a} {b}") + with_parts(second, other_parts) + "§{first}{cited}"
  expect renumbered(draft)
    == with_parts("1", "{a} {b}") + with_parts("2", other_parts) + "§1{cited}"
}

fn with_parts(number: Str, suffixes: Str) -> Text {
  "## {number} Title\n" + suffixes.words().map(suffix => "## {number}{suffix} Part\n").join("")
}
