// A list goes on past a remark in parentheses.
import renumber
import ./helpers { rewritten, rewritten_markdown }

test rewritten {
  "sections 3 (left) and 4 (right)"   => "sections 4 (left) and 2 (right)"
  "sections 2 (a), 3 (b) or 4 show"   => "sections 3 (a), 4 (b) or 2 show"
  "sections 2 (see §4) and 3"         => "sections 3 (see §2) and 4"
  "sections 3–4 (a), 2–4 (b)"         => "sections 4 and 2 (a), 3–4 and 2 (b)"

  // A range that breaks at its remark still has to be read as one list.
  "sections 3 (x) to 5 (y)"           => "sections 4 (x), 2 and 5 (y)"
  "section 3 (x) to 5 (y)"            => "section 4 (x) and 2 and 5 (y)"
  "sections 3 (x) to 4, 6 say"        => "sections 4 (x), 2 and 6 say"
  "§3 (x) through §5 (y)"             => "§4 (x), §2 and §5 (y)"

  // These numbers belong to the next clause.
  "In sections 2–3 (above), 4 people" => "In sections 3–4 (above), 4 people"
  "In section 2 (above), 4 (8%) left" => "In section 3 (above), 4 (8%) left"
  "[1] (above) and 4"                 => "[??1] (above) and 4"
}

// Each ~ is a place for a remark.
const lists: List<Text> = [
  "sections 2~ and 4~",
  "sections 3–4~, 2~, and 1~",
  "sections 1~, 4~, 3–5~ or 2~",
  "sections 2a–c~ and 3~ and 9~",
  "sections 4~, 2~, 3~.",
  "section 4~ or 2~",
  "sections 3 and 4~, 2 people",
]

test "remarks change nothing about a list's numbers, and are kept" (places: u8) {
  for list in lists {
    for remark in [" (left)", "\n(top, 4 × 2 mm)", " (é.)"] {
      var text = ""
      for at, piece in list.split('~').list() {
        if at > 0 and (places >> at) & 1 == 1 { text.add(remark) }
        text.add(piece)
      }

      result = rewritten("{text} say")
      expect result.count(remark) == text.count(remark)
      expect numbers(result.replace(remark, ""))
        == numbers(rewritten("{list.replace("~", "")} say"))
    }
  }
}

// Where a broken range puts its "and" depends on what follows it.
fn numbers(text: Str) -> Text {
  text.replace(", and", ",").replace(" and", ",").replace(" or", ",")
}

test "a range goes on past a remark" {
  expect rewritten_markdown("sections 2 (Fees) through 3") == "sections 3 (Fees) through 4"
  expect rewritten_markdown("See sections 2 (Fees) through 4 (Terms).")
    == "See sections 3 (Fees) through 4 and 2 (Terms)."
}

test "a note in a range's remark is mentioned before the rest of the range" {
  result = renumber.apply("notes 1 (see note 3) to 2\n\n[^1]:\n[^2]:\n[^3]:", renumber.markdown)
  expect result.text == "notes 1 (see note 2) and 3\n\n[^1]:\n[^3]:\n[^2]:"
}

// Section 6 is duplicated, and there's no 7 or 8.
const headings = "## 1 A\n## 4 B\n## 2 C\n## 3 D\n## 5 E\n## 6 F\n## 6 G\n\n"

// What 1 to 8 become.
const new_numbers: List<Text> = ["1", "3", "4", "2", "5", "??6", "??7", "??8"]

// Each ~ is a place for a range.
const sentences: List<Text> = [
  "sections ~ (x) say",
  "section ~ (x) says",
  "sections 1, ~.",
  "sections 5 and ~, 1 people",
  "sections ~, 4 say",
  "sections ~, 4.",
  "section ~, 4.",
  "section ~, 1 people",
  "section ~ or 2",
  "sections 4 (x), ~ and ~",
  "§§~, ~.",
]

type End = Int where 1 <= it <= 8

test "a range means the same whatever its dash, and its remarks stay with their numbers" (
  first: End,
  last: End,
) {
  for sentence in sentences {
    for dash in ["–", "--", " -- ", " – ", " to ", " through "] {
      if dash is " -- " | " – " and sentence.starts_with("section ") { continue }
      check_range(sentence, first, dash, last)
    }
  }
}

test "a range of two whole references keeps its meaning and its remarks" (first: End, last: End) {
  check_range("§~ say", first, " through §", last)
}

fn check_range(sentence: Str, first: End, dash: Str, last: End) {
  plain_dash = if dash.ends_with("§") { "–§" } else { "–" }
  plain = with_range(sentence, "{first}a{plain_dash}{last}b")
  result = with_range(sentence, "{first}a (see §4){dash}{last}b")
  bare = result.text.replace(" (see §2)", "").replace(dash, plain_dash)
  expect numbers(bare) == numbers(plain.text)
  expect result.problems == plain.problems

  ends = [first, last].map(end => if first <= last { new_numbers[end - 1] } else { "??{end}" })
  expect result.text.count("{ends[0]}a (see §2)") == sentence.count("~")
  expect result.text.count("{ends[1]}b (x)") == sentence.count("~ (x)")
}

fn with_range(sentence: Str, range: Str) -> renumber.Renumbered {
  renumber.apply(headings + sentence.replace("~", range), renumber.markdown)
}
