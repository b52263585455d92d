import renumber { InvalidStyle, Series, Style }
import ./helpers { figures, notes, sections }

test "only a series that's numbered by first mention can be sorted" {
  series = Series { ..each(sections, figures), sorts_notes: true }
  style = Style { series: [notes, series] }
  expect renumber.apply(each("", "1. A\n\nFigure 1: B"), style) fails InvalidStyle {
    text: series.name,
    flaw: :not_by_mention,
  }
}
