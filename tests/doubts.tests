// A guess about where a list ends is reported if it makes a difference.
import renumber { markdown }
import ./helpers { outcome_under }

fn with_doubts(prose: Str) -> Text { outcome_under("## 1 A\n## 4 B\n## 2 C\n## 3 D", prose) }

const doubt = " ¦ line 6: can't tell whether section 4 is meant"

test with_doubts {
  "See section 2 - 4."               => "See section 3 - 4.{doubt}"
  "See sections 2; 4."               => "See sections 3; 4.{doubt}"
  "See section 1, 4 for details."    => "See section 1, 4 for details.{doubt}"
  "In sections 2–3, 4 people spoke." => "In sections 3–4, 2 people spoke.{doubt}"
  "In section 3, 25 people spoke."   => "In section 4, 25 people spoke."
  "In section 3, 1 person left."     => "In section 4, 1 person left."
}

// Section 1 keeps its number, 5 becomes 2, 2 becomes 3, and the two 7s become 4 and 5.
const edited = "## 1 A\n## 5 B\n## 2 C\n## 7 D\n## 7 E\n\n"

fn doubts(prose: Str) -> List<Text> {
  result = renumber.apply(edited + prose, markdown)
  again = renumber.apply(result.text, markdown)
  expect again.text == result.text and again.problems.all(each => each.kind is :marked_reference)
  result.problems.map(problem => "{problem}").filter(message => message.contains("whether"))
}

// What's reported of a number that comes after `before`.
fn reported(before: Str, number: Str, is_doubtful: Bool) -> List<Text> {
  if not is_doubtful { return [] }
  ["line {7 + before.count("\n")}: can't tell whether section {number} is meant"]
}

const numbers: List<Text> = ["1", "2", "3", "5", "6", "7", "??2", "99999999999999999999"]

const separators: List<Text> = [
  ",",
  ", ",
  " ,\n",
  "; ",
  ";\r\n",
  "/",
  " / ",
  " — ",
  "– ",
  " -",
  "---",
  " \u{2212} ",
  " as well as ",
  " AS\nwell  as\n",
]

test "a number that's left out is reported, unless it means what it did" {
  list = each("section 2", "§2b", "§1–§2", "sections 1 and 2", "§§1 (x) and 2a–c", "§1 (x) to 2")
  before = list + each(separators)
  for number in numbers {
    for after in [" say", "b say", "–5 say"] {
      expect doubts(before + number + after)
        == reported(before, number, number is "2" | "3" | "5" | "7")
    }
  }
}

test "the last entry of a list with only commas is reported if it changes and its clause goes on" {
  before =
    each("sections 2, ", "§§1–2,", "sections 5, 2,\n", "sections 1 (x) to 2, ", "§§5, 2 (x), ")
  for number in numbers {
    for entry in [number + "", "{number}b", "{number}–6", "{number} (x) to 6"] {
      expect doubts("{before}{entry} (x) say") == reported(before, number, number is "2" | "5")
      expect doubts("{before}{entry}.") == []
      expect doubts("{before}{entry} and 5 say") == []
      expect doubts("{before}{entry} (x) and 5 (x), 2 (x) say") == []
    }
  }
}

test "a number isn't reported unless a separator or a guess leaves it in doubt" {
  expect doubts(
    each(
      "sections 2 say",
      "sections 2–5 say",
      "sections 2 (x) to 5 say",
      "section 2, 5.",
      "sections 1, 2a–c.",
      "sections 1, 5–2 say",
      "section 2, 5% say",
      "section 2/5%",
      "section 2; 5,000",
      "section 2—5,000",
      "section 2 plus 5",
      "section 2: 5",
      "section 2 5",
      "section 2 (x), 5 say",
      "section 2; `5`",
      "section 2; section 5",
      "section 2;\n\n5",
      "- section 2\n- 5",
      "section 2;\n> 5",
      "[^2]; 2 say\n\n[^2]: A",
      "## 2a - 5",
    )
  ) == []
}
