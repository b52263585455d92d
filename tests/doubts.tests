// A guess about where a list ends is reported if it makes a difference.
import renumber { markdown }

// Here 4 becomes 2, 2 becomes 3, and 3 becomes 4.
const headings = "## 1 A\n## 4 B\n## 2 C\n## 3 D\n\n"

// The new prose, and then its problems.
fn outcome(prose: Str) -> Text {
  result = renumber.apply(headings + prose, markdown)
  result.text[headings.size..] + result.problems.map(problem => " ¦ {problem}").join("")
}

const doubt = " ¦ line 6: can't tell whether section 4 is meant"

test outcome {
  "See section 2 - 4."               => "See section 3 - 4.{doubt}"
  "See sections 2; 4."               => "See sections 3; 4.{doubt}"
  "See section 1, 4 for details."    => "See section 1, 4 for details.{doubt}"
  "In sections 2–3, 4 people spoke." => "In sections 3–4, 2 people spoke.{doubt}"
  "In section 3, 25 people spoke."   => "In section 4, 25 people spoke."
  "In section 3, 1 person left."     => "In section 4, 1 person left."
}
