// Builds documents whose meaning is known, and reads the results with none of the package's code.
import renumber
import ./helpers { style }

// With so few numbers, labels are often duplicated, missing or consecutive.
type Part = Int where 1 <= it <= 6

type Kind = subsection | note | figure

// A single number if `extra` is 0, and otherwise a range.
data Member { first: Part, extra: Extra }
type Extra = Int where 0 <= it <= 3
type Members = List<Member> where 1 <= it.size <= 4
type References = List<Members> where it.size <= 4
type Labels = List<Part> where it.size <= 7

fn number_text(kind: Kind, part: Int, parent: Int) -> Text {
  if kind is :subsection { "{parent}.{part}" } else { "{part}" }
}

fn label_line(kind: Kind, number: Str, item: Int) -> Text {
  match kind {
    :subsection => "{number} Item {item}"
    :note => "[{number}]: Item {item}"
    :figure => "Figure {number}: Item {item}"
  }
}

table opening(kind: Kind) -> Str {
  :subsection => "In 1984 sections "
  :note       => "In 1984 ["
  :figure     => "In 1984 Figures "
}

fn closing(kind: Kind) -> Str {
  if kind is :note { "] had 2–3." } else { " had 2–3." }
}

fn reference_line(kind: Kind, members: [Member]) -> Text {
  var line = "{opening(kind)}"
  for at, member in members {
    if at > 0 {
      line.add(if at == members.size - 1 and member.first % 2 == 0 { " and " } else { ", " })
    }

    line.add(number_text(kind, member.first, 7))
    if member.extra > 0 {
      line.add("–{number_text(kind, member.first + member.extra, 7)}")
    }
  }

  line + closing(kind)
}

fn old_parts(members: [Member]) -> List<Int> {
  members.flat_map(member => List.filled_by(member.extra + 1, step => member.first + step))
}

// Spells out a rewritten line's numbers, so that "1.1–1.3 and ??4" is 1.1, 1.2, 1.3 and ??4.
fn spelled_out(kind: Kind, line: Str) -> List<Text> {
  expect line.starts_with(opening(kind)) and line.ends_with(closing(kind))
  list = line.trim_prefix(opening(kind)).trim_suffix(closing(kind)).replace(" and ", ", ")
  var numbers = List<Text>()
  for piece in list.split_text(", ") {
    (first, rest) = piece.cut_text("–")
    last = rest else first
    stem = first[..first.size - 1]
    expect last[..last.size - 1] == stem and first <= last
    for digit in first[stem.size]..=last[stem.size] { numbers.push("{stem}{Char(digit)}") }
  }

  numbers
}

fn only_holder(labels: [Int], part: Int) -> Int? {
  if labels.count(label => label == part) == 1 { labels.find(part) } else { none }
}

fn check(kind: Kind, labels: [Int], references: [Members]) {
  var lines = references.map(members => reference_line(kind, members))
  lines.push("7. Parent")
  for item, part in labels {
    lines.push(label_line(kind, number_text(kind, part, 7), item))
  }

  var order = List<Int>()
  if kind is :note {
    for part in references.flat_map(members => old_parts(members)) {
      if only_holder(labels, part) is some(item) { order.push_unique(item) }
    }
  }

  for item in 0..labels.size { order.push_unique(item) }
  var new_numbers: List<Text> = List.filled(labels.size, "")
  for place, item in order { new_numbers[item] = number_text(kind, place + 1, 1) }

  result = renumber.apply(lines.join("\n"), style)
  new_lines = result.text.lines()
  expect new_lines.size == lines.size and result.table.size == labels.size + 1
  for item, part in labels {
    expect new_lines[references.size + 1 + item] == label_line(kind, new_numbers[item], item)
    row = result.table[item + 1]
    expect row.old_number == number_text(kind, part, 7) and row.new_number == new_numbers[item]
    expect result.problems.any(problem => problem.line == row.line)
      == (only_holder(labels, part) is none)
  }

  for at, members in references {
    expected = old_parts(members).map(part => match only_holder(labels, part) {
      some(item) => new_numbers[item]
      none => "??{number_text(kind, part, 7)}"
    })

    expect spelled_out(kind, new_lines[at]) == expected
    problems = result.problems.filter(problem => problem.line == at + 1)
    expect problems.any(each => each.kind is not :doubtful_number) == new_lines[at].contains("??")

    last = members[members.size - 1].first
    is_doubtful = kind is not :note
      and members.size > 1
      and not lines[at].contains(" and ")
      and only_holder(labels, last) is some(item)
      and new_numbers[item] != number_text(kind, last, 7)
    expect problems.filter(each => each.kind is :doubtful_number).map(each => each.number)
      == if is_doubtful { [number_text(kind, last, 7)] } else { [] }
  }

  expect renumber.apply(result.text, style).text == result.text
}

test "references keep their items, or are marked" (
  kind: Kind,
  labels: Labels,
  references: References,
) {
  check(kind, labels.map(part => Int(part)), references)
}

test "every range is right under every way of labeling four items" {
  for code in 0..256 {
    labels = [code % 4 + 1, code / 4 % 4 + 1, code / 16 % 4 + 1, code / 64 + 1]
    var references = List<Members>()
    for first in [3, 1, 4, 2] {
      for extra in 0..4 { references.push([Member { first, extra }]) }
    }

    for kind in Kind.all { check(kind, labels, references) }
  }
}
