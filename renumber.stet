// Renumbers the notes, headings and figures in a plain-text document, and updates every reference
// to them.

pub module

import ./src/grammar { Grammar }
import ./src/pass
import ./src/pattern
import ./src/report
import ./src/style as styles

pub type Style = styles.Style
pub type Series = styles.Series
pub type Order = styles.Order
pub type Spellings = styles.Spellings

pub type Renumbered = report.Renumbered
pub type Row = report.Row
pub type Problem = report.Problem
pub type ProblemKind = report.ProblemKind

pub type InvalidStyle = pattern.InvalidStyle
pub type Flaw = pattern.Flaw

pub fn apply(text: Str, style: Style) -> Renumbered fails InvalidStyle {
  pass.run(text, Grammar(style))
}
