import renumber { Series, Style }

pub const sections = Series {
  name: "section",
  order: :by_depth,
  labels: [`{#} {n} `, `{n}. `, `{n.n} `],
  references: [`section {n}`, `sections {list}`, `§{n}`, `§ {n}`],
}

pub const notes = Series {
  name: "note",
  order: :by_first_mention,
  labels: [`[{n}]:`],
  references: [`[{list}]`],
}

pub const figures = Series {
  name: "figure",
  order: :by_position,
  labels: [`Figure {n}:`],
  references: [`figure {n}`, `figures {list}`],
}

pub const style = Style { series: [sections, notes, figures] }

// With `notes`, these make README.md's first style.
pub const readme_sections = Series {
  ..sections,
  labels: [`{n}. `, `{n.n} `],
  references: [`section {n}`, `sections {list}`],
  starts_paragraph: true,
}

// Its notes restart, and its figures are prefixed.
pub const book = Style {
  series: [
    readme_sections,
    Series {
      ..notes,
      references: [`[{list}]`, `note {n}`, `notes {list}`],
      by_chapter: :restarting("section"),
    },
    Series { ..figures, by_chapter: :prefixed("section") },
  ],
}

// Returns the new text and then its problems. A " / " stands for a blank line in both texts.
pub fn in_book(text: Str, chosen: Style = book) -> Text {
  result = renumber.apply(text.replace(" / ", "\n\n"), chosen)
  expect renumber.apply(result.text, chosen).text == result.text
  result.text.replace("\n\n", " / ") + result.problems.map(problem => " ¦ {problem}").join("")
}

pub fn renumbered(text: Str) -> Text { renumber.apply(text, style).text }

// Renumbers some prose in a document whose sections run 1, 4, 2, 3, 5, 6. So 4 becomes 2, 2 becomes
// 3, and 3 becomes 4.
pub fn rewritten(prose: Str) -> Text { rewritten_under("1 4 2 3 5 6", prose) }

pub fn rewritten_under(old_numbers: Str, prose: Str) -> Text {
  headings = old_numbers.words().map(number => "{number}. Heading").join("\n")
  text = renumbered("{headings}\n\n{prose}")
  text.cut_text("\n\n").1 else panic("the blank line was lost")
}

// The same sections, in the Markdown style. There are no notes, figures or tables.
pub fn rewritten_markdown(prose: Str) -> Text {
  headings = "1 4 2 3 5 6".words().map(number => "## {number} Heading").join("\n")
  text = renumber.apply("{headings}\n\n{prose}", renumber.markdown).text
  text.cut_text("\n\n").1 else panic("the blank line was lost")
}
