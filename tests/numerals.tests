import renumber { InvalidStyle, Numerals, Series, Style }
import ./helpers { figures, notes, outcome, readme_sections, sections }

test "Roman numerals are renumbered in labels, ranges and problems" {
  style = Style { series: [Series { ..figures, numerals: :upper_roman }] }
  result = renumber.apply("Figure V: a\nFigure III: b\nSee figures III–V, and figure Vb.", style)
  expect result.text == "Figure I: a\nFigure II: b\nSee figures II, ??IV and I, and figure Ib."
  expect result.problems.map(problem => problem.number) == ["IV"]
}

test "a range of letters is broken up, and marked where one is missing" {
  style = Style { series: [Series { ..readme_sections, numerals: :letters }, notes] }
  expect outcome("A. x / C. y / B. z / See sections A–D.", style)
    == "A. x / B. y / C. z / See sections A, C, B and ??D."
      + " ¦ line 7: refers to section D, which is missing"
}

test "two series can share their patterns if their numerals differ" {
  style = Style { series: [sections, Series { ..sections, name: "appendix", numerals: :letters }] }
  expect renumber.apply("3. x\nC. y\nC.4 z\nSee §3 and §C.4.", style).text
    == "1. x\nA. y\nA.1 z\nSee §1 and §A.1."
}

test "two series with the same numerals can't share a reference pattern" {
  style = Style { series: [sections, Series { ..figures, references: [`Section {list}`] }] }
  expect renumber.apply("", style) fails InvalidStyle {
    text: `Section {list}`,
    flaw: :shared_pattern,
  }
}

test "digits that begin with 0 aren't a Roman numeral or a letter" {
  roman = Style { series: [Series { ..figures, numerals: :upper_roman }] }
  text = "Figure I: a\nfigures I–09223372036854775807"
  expect renumber.apply(text, roman).text == text

  style = Style { series: [Series { ..sections, name: "appendix", numerals: :letters }, sections] }
  expect renumber.apply("03. x\nC. y\nSee §3 and §C.", style).text == "1. x\nA. y\nSee §1 and §A."
}

test "a mark can't be a numeral of one of the series" {
  (mark, numerals) = each(("XXX", Numerals.upper_roman), ("x", :lower_roman), ("A.", :letters))
  series: List<Series> = [sections, Series { ..figures, numerals }]
  expect renumber.apply("", Style { series, mark }) fails InvalidStyle {
    flaw: :runs_into_number,
    ..,
  }

  expect renumber.apply("§7", Style { series: [sections], mark }).text == "§{mark}7"
  expect renumber.apply("§7", Style { series, mark: "MISSING:" }).text == "§MISSING:7"
}
