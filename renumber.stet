// Renumbers the notes, headings and figures in a plain-text document, and updates every reference
// to them.

pub module

// A document can come from anywhere, so no text may crash or hang its caller.
must not panic
must terminate

import ./src/code
import ./src/grammar { Grammar }
import ./src/numeral
import ./src/pattern
import ./src/report
import ./src/sorting
import ./src/style as styles

pub type Style = styles.Style
pub type Series = styles.Series
pub type Order = styles.Order
pub type ByChapter = styles.ByChapter
pub type Numerals = numeral.Numerals
pub type Spellings = styles.Spellings

pub type Renumbered = report.Renumbered
pub type Row = report.Row
pub type Problem = report.Problem
pub type ProblemKind = report.ProblemKind

pub type Ambiguous = report.Ambiguous
pub type UnclosedFence = code.UnclosedFence
pub type InvalidStyle = pattern.InvalidStyle
pub type Flaw = pattern.Flaw

// Returns the renumbered text, a table of old and new numbers, and the problems that were found.
// A reference that points to no one label doesn't make it fail, but is marked in the text.
pub fn apply(text: Str, style: Style) -> Renumbered fails InvalidStyle | UnclosedFence | Ambiguous {
  // So what's proved and checked there holds of what a caller gets.
  claim if succeeds { result == sorting.renumber(text, Grammar(style)) }

  sorting.renumber(text, Grammar(style))
}

// Markdown with numbered headings, footnotes such as [^1], and captions such as "Figure 1:".
pub const markdown: Style = Style {
  skips_code: true,
  pairs_captions: true,
  series: [
    Series {
      name: "section",
      order: :by_depth,
      labels: [`{#} {n} `, `{#} {n}. `, `{#} {n}: `],
      references: [
        `section {n}`,
        `sections {list}`,
        `subsection {n}`,
        `subsections {list}`,
        `§{n}`,
        `§ {n}`,
        `§§{list}`,
        `§§ {list}`,
      ],
    },
    Series {
      name: "note",
      order: :by_first_mention,
      labels: [`[^{n}]:`],
      references: [`[^{n}]`, `note {n}`, `notes {list}`, `footnote {n}`, `footnotes {list}`],
    },
    Series {
      name: "figure",
      order: :by_position,
      labels: markdown_captions("Figure"),
      references: [`figure {n}`, `figures {list}`, `fig. {n}`, `figs. {list}`],
    },
    Series {
      name: "table",
      order: :by_position,
      labels: markdown_captions("Table"),
      references: [`table {n}`, `tables {list}`],
    },
  ],
}

// A bare "Figure 3." is left out, since that's also how a wrapped sentence can end.
fn markdown_captions(noun: Str) -> List<Text> {
  [
    `@ {n}:`,
    `![@ {n}:`,
    `![@ {n}.`,
    `*@ {n}:`,
    `*@ {n}.`,
    `**@ {n}:`,
    `**@ {n}.`,
    `**@ {n}**:`,
  ].map(caption => caption.replace("@", noun))
}
