// Renumbers a document of several megabytes, whose sections and notes all run backward.
import renumber

const count = 20_000

fn chapter(number: Int, sections: Str) -> Text {
  prose = "The wheel turns the stones, and the stones grind the corn.\n".repeat(3)
  "## {number} Title\n\n{prose}See sections {sections}.[^{number}]\n\n[^{number}]: A note.\n\n"
}

fn main() -> u8 {
  backward = List.filled_by(count - 1, step => "{count - step}").join(", ")
  var text = "Read sections 1–{count}.\n\n", expected = "Read sections {backward} and 1.\n\n"
  for place in 1..=count {
    text.add(chapter(count + 1 - place, "1–2"))
    expected.add(chapter(place, "{count} and {count - 1}"))
  }

  result = renumber.apply(text, renumber.markdown)
  if result.text == expected and result.table.size == 2 * count and result.problems.is_empty() {
    return 0
  }

  Log.line("the large document came out wrong")
  1
}
