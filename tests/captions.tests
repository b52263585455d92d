// An image whose alt text has a number, and a caption beside it with that number, are one figure.
import renumber { Row, Style, markdown }
import ./helpers { outcome }

fn weir_and_mill(weir: Int, mill: Int, cited: Str) -> Text {
  "![Figure {weir}: Weir](w.png)\n\n*Figure {weir}: Weir*\n\n"
    + "*Figure {mill}: Mill*\n![Figure {mill}: Mill](m.png)\n\nSee figure {cited}."
}

test "an image and its caption are one figure, whichever comes first" {
  result = renumber.apply(weir_and_mill(2, 1, "1"), markdown)
  expect result.text == weir_and_mill(1, 2, "2")
  expect result.problems == []
  expect result.table == [
    Row { series: "figure", old_number: "2", new_number: "1", line: 1 },
    Row { series: "figure", old_number: "1", new_number: "2", line: 5 },
  ]
}

fn mill_and_weir(mill: Int, weir: Int, cited: Str) -> Text {
  "![Figure {mill}: Mill](m.png)\n*Figure {mill}: Mill*\n\n"
    + "![Figure {weir}: Weir](w.png)\n*Figure {weir}: Weir*\n\nSee figure {cited}."
}

test "two captioned images with one number are each flagged once" {
  result = renumber.apply(mill_and_weir(4, 4, "4"), markdown)
  expect result.text == mill_and_weir(1, 2, "??4")
  expect result.problems.map(problem => "{problem}") == [
    "line 1: figure 4 is labeled more than once",
    "line 4: figure 4 is labeled more than once",
    "line 7: refers to figure 4, which is labeled more than once",
  ]
}

test "without `pairs_captions`, an image and its caption are duplicates" {
  style = Style { ..markdown, pairs_captions: false }
  expect outcome("![Figure 2: Weir](w.png) / *Figure 2: Weir* / See figure 2.", style)
    == "![Figure 1: Weir](w.png) / *Figure 2: Weir* / See figure ??2."
      + " ¦ line 1: figure 2 is labeled more than once"
      + " ¦ line 3: figure 2 is labeled more than once"
      + " ¦ line 5: refers to figure 2, which is labeled more than once"
}

type Noun = figure | table
type OldNumber = Int where 7 <= it <= 8

table Gap | text: Str         | is_blank: Bool {
  nothing | "\n"              | true
  blank   | "\n\n"            | true
  spaces  | "\r\n \t\r\n\r\n" | true
  prose   | "\nProse.\n"      | false
  fence   | "\n~~~\n\n~~~\n"  | false
  quote   | "\n>\n"           | false
}

data Line { noun: Noun, number: OldNumber, is_image: Bool, gap: Gap }

fn Line.text(self, number: Int) -> Text {
  label = "{@noun} {number}: A"
  @gap.text + if @is_image { "![{label}](a.png)" } else { "*{label}*" }
}

fn check(lines: [Line]) {
  var draft = "", expected = "", rows = List<Row>(), unpaired: Line? = none
  for line in lines {
    draft.add(line.text(line.number))
    count = rows.count(row => row.series == line.noun.name)
    if unpaired is some(above)
        and (above.noun, above.number) == (line.noun, line.number)
        and above.is_image != line.is_image
        and line.gap.is_blank {
      expected.add(line.text(count))
      unpaired = none
    } else {
      expected.add(line.text(count + 1))
      unpaired = line
      rows.push(Row {
        series: line.noun.name,
        old_number: "{line.number}",
        new_number: "{count + 1}",
        line: draft.count("\n") + 1,
      })
    }
  }

  result = renumber.apply(draft, markdown)
  expect result.text == expected
  expect result.table == rows.sorted_by(row => row.series)
  duplicates = rows.filter(
    row => rows.count(other => other.series == row.series and other.old_number == row.old_number)
      > 1
  )

  expect result.problems.map(problem => problem.line) == duplicates.map(row => row.line)
  again = renumber.apply(expected, markdown)
  expect again.text == expected and again.problems == []
}

test "images and captions are paired from the top down, across blank lines only" (
  lines: List<Line>,
) {
  check(lines)
}

test "every run of four images and captions with one number is paired from the top down" {
  check(List.filled_by(4, _ => Line {
    noun: :figure,
    number: 7,
    is_image: each(true, false),
    gap: :blank,
  }))
}
