// Renumbers a document of several megabytes, whose chapters run backward. Its figures are prefixed,
// and its notes restart.
import renumber

const count = 20_000

fn chapter(number: Int, notes: (Int, Int), cited: Int) -> Text {
  prose = "The wheel turns the stones, and the stones grind the corn.\n".repeat(3)
  "## {number} Title\n\n{prose}See figure {number}.1,[^{notes.0}] and note {notes.1} of section "
    + "{cited}.\n\nFigure {number}.1: A\n\n[^{notes.1}]: B\n[^{notes.0}]: C\n\n"
}

fn main() -> u8 {
  var style = renumber.markdown
  for edit series in style.series {
    if series.name == "note" { series.by_chapter = :restarting("section") }
    if series.name == "figure" { series.by_chapter = :prefixed("section") }
  }

  backward = List.filled_by(count - 1, step => "{count - step}.1").join(", ")
  var text = "See figures 1.1–{count}.1.\n\n", expected = "See figures {backward} and 1.1.\n\n"
  for place in 1..=count {
    text.add(chapter(count + 1 - place, (2, 1), 1))
    expected.add(chapter(place, (1, 2), count))
  }

  result = renumber.apply(text, style)
  if result.text == expected and result.table.size == 4 * count and result.problems.is_empty() {
    return 0
  }

  Log.line("the large thesis came out wrong")
  1
}
