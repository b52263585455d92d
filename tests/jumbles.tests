// Scraps of labels, references and prose in any order, whose meaning isn't known.
import random
import renumber { Ambiguous, Row, Style }
import ./helpers { book, sorting, style }

const scraps: List<Text> = [
  "1", "2", "3", "0", "1.1", "2.1", "9223372036854775807", ".", ". ", " ", "\n", "\n\n", "\r\n",
  "\n1. ", "\n2. ", "\n3. ", "\n2.1 ", "\n## 2 ", "\n[2]:", "\n[1]:", "\nFigure 2:", "section ",
  "sections ", "section 1", "sections 1–3", "§", "§2", "figure ", "[", "]", "[1]", "[1–2]", ":",
  "–", "-", " to ", ", ", " and ", " or ", "??", "?", "a", "(b)", "é", "見", ">", "\n[^2]:", "[^1]",
  "\n## 2a ", "§3b", "–3", ", 2", " through ", "`a[^1]` ", " (b c)", "\n- ", "\n## ", "\n## 2A ",
  "§2A", "%", ",500", "; ", "/", " -- ", " (§1) to 3", "note ", "notes 1", "note 2", " of ",
  " in section 1", ".png", "\t", "§§1", "–§", "<!--", "-->",
] + ["\u{a0}", "\u{feff}"]

const digits = ascii_set("0123456789")

// Puts one N in the place of each number and its mark.
fn masked(text: Str) -> Text {
  var output = "", rest = text
  while rest.find_in(digits) is some(start) {
    output.add(rest[..start].trim_end_chars("?") + "N")
    var end = rest.bytes.skip(start, digits)
    while rest.get(end) == '.' and rest.get(end + 1) is some('0'..='9') {
      end = rest.bytes.skip(end + 1, digits)
    }

    rest = rest[end..]
  }

  output + rest
}

// What breaking a range up may add or remove: joiners, and the words that its ends repeat.
const joining: List<Text> = [
  "N", "–", "-", ",", "through", "to", "and", "sections", "section", "notes", "note", "figure", "§",
  "[", "^", "]", ">", " ", "\r", "\n", "\t",
] + ["\u{a0}"]

// A paragraph is kept exactly, apart from its numbers. If it may have a range, what joins its
// numbers can change too.
fn skeleton(paragraph: Str, may_have_range: Bool) -> List<Text> {
  var text = masked(paragraph)
  if not may_have_range or not text.has('N') { return [text] }
  ends: List<Text> = [text.cut('N').0, text.cut_last('N').1 else ""]
  for word in joining { text = text.replace(word, "") }
  ends + [text]
}

fn check(text: Str, chosen: Style) {
  first = renumber.apply(text, chosen) catch Ambiguous(_) { return }
  second = renumber.apply(first.text, chosen)
  expect second.text == first.text
  expect second.table.map(row => row.old_number) == first.table.map(row => row.new_number)
  expect second.problems.all(problem => problem.kind is :marked_reference)
  expect second.problems.size
    == first.problems.count(problem => problem.kind is not (:duplicate_label | :doubtful_number))

  before = text.split_text("\n\n").list()
  after = first.text.split_text("\n\n").list()
  expect after.size == before.size
  for at, paragraph in before {
    may_have_range = ["–", "-", "to", "through"].any(dash => paragraph.contains(dash))
    expect skeleton(after[at], may_have_range) == skeleton(paragraph, may_have_range)
  }
}

// The lines without their numbers or their line breaks, whatever order they were in.
fn masked_lines(text: Str) -> List<Text> {
  text.trim_prefix("\u{feff}").split('\n').map(line => masked(line.trim_end_chars("\r"))).sorted()
}

fn check_sorted(text: Str, chosen: Style) {
  sorted = renumber.apply(text, sorting(chosen)) catch Ambiguous(_) { return }
  expect renumber.apply(sorted.text, sorting(chosen)).text == sorted.text
  expect renumber.apply(sorted.text, chosen).text == sorted.text

  unsorted = renumber.apply(text, chosen) catch Ambiguous(_) { return }
  expect sorted.table.map(row => Row { ..row, new_number: "" })
    == unsorted.table.map(row => Row { ..row, new_number: "" })
  expect sorted.problems.filter(problem => problem.kind is not :doubtful_number)
    == unsorted.problems.filter(problem => problem.kind is not :doubtful_number)
  expect sorted.text.ends_with("\n") == text.ends_with("\n")
  if sorted.table == unsorted.table {
    expect masked_lines(sorted.text) == masked_lines(unsorted.text)
  }
}

test "any jumble is either refused, or keeps its marks and its prose and settles at once" (
  picks: List<u8>,
) {
  text = picks.map(pick => scraps[Int(pick) % scraps.size]).join("")
  check(text, style)
  check(text, book)
  check(text, renumber.markdown)
}

// Generated lists tend to be short, and seldom have both a label and a reference to it.
test "a long jumble is either refused, or keeps its marks and its prose and settles at once" (
  seed: Int,
) {
  var rng = random.new(seed)
  for _ in 0..10 {
    text = List.filled_by(40, _ => scraps[rng.below(scraps.size)]).join("")
    check(text, style)
    check(text, book)
    check(text, renumber.markdown)
  }
}

test "sorting a jumble's notes keeps its lines, its rows and its problems" (seed: Int) {
  var rng = random.new(seed)
  for _ in 0..10 {
    text = List
      .filled_by(30, _ => match rng.below(5) {
        0 => "\n{" ".repeat(rng.below(2))}[{1 + rng.below(5)}]: "
        1 => "[{1 + rng.below(5)}] "
        else => scraps[rng.below(scraps.size)]
      })
      .join("")
    check_sorted(text, style)
    check_sorted(text, book)
    check_sorted(text.replace("[", "[^"), renumber.markdown)
  }
}
