import renumber { Series, Style }

pub const sections = Series {
  name: "section",
  order: :by_depth,
  labels: [`{#} {n} `, `{n}. `, `{n.n} `],
}

pub const notes = Series { name: "note", order: :by_first_mention, labels: [`[{n}]:`] }
pub const figures = Series { name: "figure", order: :by_position, labels: [`Figure {n}:`] }
pub const style = Style { series: [sections, notes, figures] }

pub fn renumbered(text: Str) -> Text { renumber.apply(text, style).text }
