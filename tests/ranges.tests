import renumber { Style }
import ./helpers { notes, outcome, readme_sections, renumbered, rewritten, rewritten_under, style }

test rewritten {
  "sections 2–3"           => "sections 3–4"
  "sections 2 to\n3"       => "sections 3 to\n4"
  "sections 2--3, 5 - 6"   => "sections 3--4, 5 - 6"
  "sections 4–4"           => "sections 2–2"
  "sections 3–5"           => "sections 4, 2 and 5"
  "section 3-4"            => "section 4 and 2"
  "sections 2 through\n6"  => "sections 3 through 4, 2 and 5 through 6"
  "sections 3–4 and 6"     => "sections 4, 2 and 6"
  "sections 1 and 3–4"     => "sections 1, 4 and 2"
  "sections 1, 6, and 3–4" => "sections 1, 6, 4, and 2"
  "sections 1 or 3–4"      => "sections 1 or 4 and 2"
  "sections 5–9"           => "sections 5–6 and ??7–??9"
  "sections 0–1"           => "sections ??0 and 1"
  "sections 7–9"           => "sections ??7–??9"
  "sections 5–3"           => "sections ??5–??3"
  "sections ??2–3"         => "sections ??2–??3"
  "§6–9223372036854775807" => "§6 and ??7–??9223372036854775807"
  "§6–9223372036854775808" => "§??6–??9223372036854775808"
}

test rewritten_under {
  // An item has come between the ends, or one has gone or been duplicated.
  "1 9 2", "§1–2"                       => "§1 and 3"
  "1 3", "§1–3"                         => "§1, ??2 and 2"
  "1 2 2 3", "§1–3"                     => "§1, ??2 and 4"

  // Subsections come with their sections.
  "2 2.1 3 9.9 4", "§2–4"               => "§1–3"
  "1 1.9 1.10 2 1.11", "§1.9–1.11"      => "§1.1–1.2 and 2.1"

  // A range may run from one section into another.
  "5 5.1 5.2 6 6.1 6.2", "§5.2–6.1"     => "§1.2–2.1"
  "2 2.1 2.2 2.3 1 1.1 1.2", "§1.1–2.2" => "§2.1–2.2 and 1.1–1.2"
  "1 1.1 3 3.1 2", "§1.1–3.1"           => "§1.1, 3 and 2.1"
  "1 1.1 2 2.2", "§1.1–2.2"             => "§1.1, ??2.1 and 2.1"
  "1 1.1 3 3.1", "§1.1–3.1"             => "§1.1, ??2 and 2.1"
  "1.1 2.1 3.1", "§1.1–3.1"             => "§0.1–0.3"
  "2 2.1 2.2 2.3 3", "§2.1–3"           => "§??2.1–??3"
}

test "a range mentions each of its notes, and is broken up with commas inside brackets" {
  labels = "\n[1]: A\n[2]: B\n[3]: C"
  expect renumbered("[2–3] [1–3]{labels}") == "[1–2] [3, 1–2]\n[3]: A\n[1]: B\n[2]: C"
}

test "a missing stretch or an unclear range is one problem" {
  expect renumber.apply("1. A\nsections 1–4,\n21–3", style).problems.map(problem => "{problem}")
    == [
      "line 2: refers to section 2–4, which is missing",
      "line 3: can't tell what section 21–3 covers",
    ]
}

test "a range's ends may each be a whole reference" {
  expect rewritten("§2–§3") == "§3–§4"
  expect rewritten("Section 3 through Section 5") == "Section 4, Section 2 and Section 5"
  expect rewritten("compare section 3 to section 5") == "compare section 4 to section 5"
  expect renumbered("[2][3] [1]–[3]\n[1]: A\n[2]: B\n[3]: C").starts_with("[1][2] [3], [1]–[2]\n")
}

test "a reference is still updated if what follows its dash isn't one" {
  expect renumbered("[7]-[2020 edition]\n[7]: A") == "[1]-[2020 edition]\n[1]: A"
}

test "no unfinished reference changes how the one before it is rewritten" {
  reference = each("[3]", "[3, 1]", "[2–3]", "[1]–[3]", "[3]–[3, 2]")
  rest = each("-", "–", " through ", ", ", "")
    + each("[", "[2", "[2 ff.]", "[2, p. 5]", "[1–2, 3 more]", "[??2 x]", "[2b and 3")
  labels = "\n[1]: A\n[2]: B\n[3]: C"
  expect renumbered(reference + rest + labels)
    == renumbered(reference + "¦" + labels).replace("¦", rest)
}

test "a range is read and broken up with the style's own words" {
  german = Style {
    series: [readme_sections, notes],
    conjunctions: [" und ", " oder "],
    dashes: ["–", " bis "],
    outer_dashes: [" bis "],
  }

  (prose, expected) = each(
    ("See sections 1 bis 3 oder 4.", "See sections 1, 3, 2 oder 4."),
    ("See section 1 bis section 3.", "See section 1, section 3 und section 2."),
  )

  expect outcome("1. A / 3. C / 2. B / 4. D / {prose}", german)
    == "1. A / 2. C / 3. B / 4. D / {expected}"
}
