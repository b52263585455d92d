// Sorts the notes of documents of several megabytes. Each takes a second or so, but would take
// hours if its notes settled one at a time.
import renumber { Ambiguous, Style }

const count = 20_000

fn note(number: Int, place: Int, remark: Str) -> Text {
  "[^{number}]: Entry {place}.{remark}\n\n    The wheel turns the stones, which grind the corn.\n"
}

// One list that runs backward, with a reference to each of its notes.
fn sorts_long_list(style: Style) -> Bool {
  text = List.filled_by(count, at => "See[^{count - at}].\n").join("")
    + List.filled_by(count, at => note(at + 1, count - at, "")).join("")
  expected = List.filled_by(count, at => "See[^{at + 1}].\n").join("")
    + List.filled_by(count, at => note(at + 1, at + 1, "")).join("")
  renumber.apply(text, style).text == expected
}

// Each note is first mentioned in the one that belongs before it.
fn sorts_chain(style: Style) -> Bool {
  text = List.filled_by(count, at => note(at + 1, count - at, "[^{max(at, 1)}]")).join("")
  expected = List.filled_by(count, at => note(at + 1, at + 1, "[^{min(at + 2, count)}]")).join("")
  renumber.apply("[^{count}]\n{text}", style).text == "[^1]\n{expected}"
}

fn sorts_many_lists(style: Style) -> Bool {
  text = List.filled_by(count, at => {
    "See[^{2 * at + 2}].\n{note(2 * at + 1, 2, "")}{note(2 * at + 2, 1, "")}\n"
  })

  expected = List.filled_by(
    count,
    at => "See[^{at + 1}].\n{note(at + 1, 1, "")}{note(count + at + 1, 2, "")}\n",
  )
  renumber.apply(text.join(""), style).text == expected.join("")
}

fn refuses_ring(style: Style) -> Bool {
  others = List.filled_by(count, at => note(at + 3, at + 3, "")).join("")
  _ = renumber.apply("{others}[^1]: [^2]\n[^2]: [^1]", style) catch Ambiguous(_) { return true }
  false
}

fn main() -> u8 {
  var style = renumber.markdown
  for edit series in style.series { series.sorts_notes = series.name == "note" }
  results = [
    sorts_long_list(style),
    sorts_chain(style),
    sorts_many_lists(style),
    refuses_ring(style),
  ]
  if not results.has(false) { return 0 }
  Log.line("one of the large lists came out wrong: {results}")
  1
}
