import random { Rng }
import renumber { Renumbered, Series, Style }

pub const sections = Series {
  name: "section",
  order: :by_depth,
  labels: [`{#} {n} `, `{n}. `, `{n.n} `],
  references: [`section {n}`, `sections {list}`, `§{n}`, `§ {n}`],
}

pub const notes = Series {
  name: "note",
  order: :by_first_mention,
  labels: [`[{n}]:`],
  references: [`[{list}]`],
}

pub const figures = Series {
  name: "figure",
  order: :by_position,
  labels: [`Figure {n}:`],
  references: [`figure {n}`, `figures {list}`],
}

pub const style = Style { series: [sections, notes, figures] }

// With `notes`, these make README.md's first style.
pub const readme_sections = Series {
  ..sections,
  labels: [`{n}. `, `{n.n} `],
  references: [`section {n}`, `sections {list}`],
  starts_paragraph: true,
}

// Its notes restart, and its figures are prefixed.
pub const book = Style {
  series: [
    readme_sections,
    Series {
      ..notes,
      references: [`[{list}]`, `note {n}`, `notes {list}`],
      by_chapter: :restarting("section"),
    },
    Series { ..figures, by_chapter: :prefixed("section") },
  ],
}

// Returns the style with a change to the series that has this name.
pub fn with_series(take chosen: Style, name: Str, change: fn(edit Series)) -> Style {
  edit series =
    chosen.series.first_where(each => each.name == name) else panic("no series is {name}")
  change(edit series)
  chosen
}

// Returns the style with every series of notes sorted.
pub fn sorting(take chosen: Style) -> Style {
  for edit series in chosen.series { series.sorts_notes = series.order is :by_first_mention }

  chosen
}

pub fn pick(edit rng: Rng, choices: [Text]) -> Text { choices[rng.below(choices.size)] }

// In the texts of these helpers, " / " stands for a blank line.
pub fn spaced_out(text: Str) -> Text { text.replace(" / ", "\n\n") }

// Renumbers a text, and checks that a second run changes nothing.
fn settled(text: Str, chosen: Style) -> Renumbered {
  result = renumber.apply(text, chosen)
  expect renumber.apply(result.text, chosen).text == result.text
  result
}

fn with_problems(result: Renumbered) -> Text {
  result.text.replace("\n\n", " / ") + result.problems.map(problem => " ¦ {problem}").join("")
}

// Returns the new text and then its problems.
pub fn outcome(text: Str, chosen: Style) -> Text {
  with_problems(settled(spaced_out(text), chosen))
}

pub fn in_book(text: Str) -> Text { outcome(text, book) }

pub fn renumbered(text: Str) -> Text { renumber.apply(text, style).text }

// The same, leaving code alone. With no notes, each [1] that's read gets marked.
pub fn around_code(text: Str) -> Text {
  renumber.apply(text, Style { ..style, skips_code: true }).text
}

// Renumbers some prose that follows `labels` and a blank line, and cuts those off again.
fn under(labels: Str, prose: Str, chosen: Style) -> Renumbered {
  top = spaced_out(labels) + "\n\n"
  result = settled(top + prose, chosen)
  Renumbered { ..result, text: result.text.split('\n').list()[top.count("\n")..].join("\n") }
}

// Returns the new prose and then the problems, in the Markdown style.
pub fn outcome_under(labels: Str, prose: Str) -> Text {
  with_problems(under(labels, prose, renumber.markdown))
}

pub fn rewritten_under(old_numbers: Str, prose: Str) -> Text {
  under(old_numbers.words().map(number => "{number}. Heading").join("\n"), prose, style).text
}

// These two return the new prose, under sections that run 1, 4, 2, 3, 5, 6. So 4 becomes 2, 2
// becomes 3, and 3 becomes 4. There are no notes, figures or tables.
pub fn rewritten(prose: Str) -> Text { rewritten_under("1 4 2 3 5 6", prose) }

pub fn rewritten_markdown(prose: Str) -> Text {
  under("## 1 A\n## 4 B\n## 2 C\n## 3 D\n## 5 E\n## 6 F", prose, renumber.markdown).text
}
