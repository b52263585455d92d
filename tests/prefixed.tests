// Series whose numbers begin with their chapter's, as in "Figure 2.1".
import renumber { ByChapter, InvalidStyle, Series, Style }
import ./helpers { book, figures, in_book, notes, outcome, sections, spaced_out, with_series }

fn chapters_of_rows(text: Str, style: Style) -> List<Text> {
  renumber.apply(spaced_out(text), style).table.map(row => row.chapter else "-")
}

test "a figure belongs to the chapter where it stands, whatever its old number says" {
  text = "Figure 7: Map / 2. Wheel / Figure 2.1: Hub / Figure 1.2: Rim / 1. Site / 1.1 Weir / "
    + "Figure 1.1: Pond / See figures 1.1–2.1, but not figure 7."
  expect in_book(text)
    == "Figure 0.1: Map / 1. Wheel / Figure 1.1: Hub / Figure 1.2: Rim / 2. Site / 2.1 Weir / "
      + "Figure 2.1: Pond / See figures 2.1, 1.2 and 1.1, but not figure 0.1."
  expect chapters_of_rows(text, book) == ["-", "-", "-", "0", "1", "1", "2"]
}

test "plain numbers are converted" {
  expect in_book("1. A / Figure 1: a / Figure 2: b / 2. B / 3. C / Figure 3: c / See figures 1–3.")
    == "1. A / Figure 1.1: a / Figure 1.2: b / 2. B / 3. C / Figure 3.1: c / "
      + "See figures 1.1–1.2 and 3.1."
}

test "a chapter with no items isn't missing from a range that crosses it" {
  text = "1. A / Figure 1.1: a / Figure 1.2: b / 2. B / 3. C / Figure 3.1: c / See figures 1.1–3.1."
  expect in_book(text) == text
}

// Rewrites a reference to figures that each have a chapter of their own.
fn before_figures(old_numbers: Str, prose: Str) -> Text {
  labels = old_numbers.words().map(number => "9. A / Figure {number}: a").join(" / ")
  in_book("{prose} / {labels}").cut_text(" / ").0
}

test before_figures {
  "1.1 5.1", "figures 1.1–5.1"     => "figures 1.1–2.1"
  "0.1 7.1 2.1", "figures 0.1–2.1" => "figures 1.1 and 3.1"
  "1.1 3.2", "figures 1.1–3.2"     => "figures 1.1, ??3.1 and 2.1"
  "1.1", "figures 1.1–3.1"         => "figures 1.1 and ??3.1"
  "3.1", "figures 1.1–3.1"         => "figures ??1.1 and 1.1"
  "1.1 2 2 3.1", "figures 1.1–3.1" => "figures 1.1, ??2 and 4.1"
  "1 3", "figures 1–3"             => "figures 1.1, ??2 and 2.1"
  "1 3.1", "figures 1–3.1"         => "figures 1.1, ??2 and 2.1"
}

test "a range stays whole if an empty chapter has come into it" {
  expect in_book("1. A / Figure 1.1: a / 9. B / 2. C / Figure 2.1: b / figures 1.1–2.1")
    == "1. A / Figure 1.1: a / 2. B / 3. C / Figure 3.1: b / figures 1.1–3.1"
}

test "only a first-level heading that's an item begins a chapter" {
  expect in_book("4.4 A / Figure 5: a / 4. B / 4a. C / 4.1 D / Figure 6: b")
    == "0.1 A / Figure 0.1: a / 1. B / 1a. C / 1.1 D / Figure 1.1: b"
}

test "only a reference in the item's own chapter is a first mention" {
  style = Style { series: [Series { ..notes, by_chapter: :prefixed("section") }, sections] }
  expect outcome("1. A [3] / 2. B [4] / [3]: a / [4]: b / [5]: c / 3. C [5]", style)
    == "1. A [2.2] / 2. B [2.1] / [2.2]: a / [2.1]: b / [2.3]: c / 3. C [2.3]"
}

test "a number is in its series' numerals, and a row's chapter is in its heading's" {
  parts = Series { ..sections, numerals: :upper_roman }
  plates = Series { ..figures, numerals: :letters, by_chapter: :prefixed("section") }
  style = Style { series: [parts, plates] }
  text = "Figure X: a / I. A / V. B / Figure C: b / See figure C."
  expect outcome(text, style) == "Figure 0.1: a / I. A / II. B / Figure B.1: b / See figure B.1."
  expect chapters_of_rows(text, style) == ["-", "-", "0", "II"]
}

test "each series may have chapters of its own" {
  parts = Series { name: "part", order: :by_depth, labels: [`Part {n}:`], references: [] }
  style = Style { series: book.series + [parts] }
  by_part = with_series(style, "note", series => series.by_chapter = :prefixed("part"))
  expect outcome("1. A / Part 1: / 2. B / Figure 1: / [1]:", by_part)
    == "1. A / Part 1: / 2. B / Figure 2.1: / [1.1]:"
}

fn with_chapters(own: Str, headings: Str, restarts: Bool) -> Style {
  form: ByChapter = if restarts { :restarting(headings) } else { :prefixed(headings) }
  with_series(book, own, series => series.by_chapter = form)
}

test "chapters have to come from just one series, of headings" {
  text = each("", "1. A\n\nFigure 1: a")
  restarts = each(true, false)
  for name in ["part", "note", "figure"] {
    expect renumber.apply(text, with_chapters("figure", name, restarts)) fails InvalidStyle {
      text: name,
      flaw: :no_chapters,
    }
  }

  namesake = Series {
    name: "section",
    order: each(:by_depth, :by_position),
    labels: [],
    references: [],
  }

  expect renumber.apply(text, Style { series: book.series + [namesake] }) fails InvalidStyle {
    text: "section",
    flaw: :no_chapters,
  }
}

test "headings can't be numbered by chapter" {
  expect renumber.apply(
    "",
    with_chapters("section", each("section", "part"), each(true, false)),
  ) fails InvalidStyle { text: "section", flaw: :headings_by_chapter }
}
