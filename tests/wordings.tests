// Two references to one series make a range, whichever of its wordings each has.
import renumber { markdown }
import ./helpers { in_book }

fn outcome(headings: Str, prose: Str) -> Text {
  in_book("{headings} / {prose}", markdown).split_text(" / ").last() else panic("it has a part")
}

const three = "## 1 A / ## 3 C / ## 2 B"

test outcome {
  three, "See §§1–§3."                  => "See §§1, §3 and §2."
  three, "sections 1 through section 3" => "sections 1, section 3 and section 2"
  three, "Section 1 to section 3"       => "Section 1 to section 2"
  "## 1 A / ## 3 C", "See §§1–§3."      => "See §§1, §??2 and §2. ¦ line 5: refers to section 2, which is missing"
}

test "a range that stays whole keeps the words of each end" {
  expect outcome("Figure 5: A / Figure 6: B / Figure 7: C", "See Figure 5 through Fig. 7.")
    == "See Figure 1 through Fig. 3."
}
