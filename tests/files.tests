// A number that ends a file's name is neither a reference nor a label.
import renumber { Numerals, Row, Series, Style, markdown }
import ./helpers { figures, outcome }

fn pictures(weir: Int, mill: Int) -> Text {
  "![Figure {weir}: Weir](<Figure 2.png>) / ![Figure {mill}: Mill](<Figure 1.png>) / "
    + "<img src=\"Figure 2b.JPG\"> / Open Table 7.csv, and see figure {weir}."
}

test "pictures keep their files" { expect outcome(pictures(2, 1), markdown) == pictures(1, 2) }

test "a file's name in an image's alt text isn't its label" {
  result = renumber.apply("![Figure 2.png](w.png)\n\nFigure 2: Weir", markdown)
  expect result.text == "![Figure 2.png](w.png)\n\nFigure 1: Weir"
  expect result.table == [Row { series: "figure", old_number: "2", new_number: "1", line: 3 }]
  expect result.problems == []
}

const extensions = "png jpg jpeg gif svg webp tif tiff eps pdf csv xlsx docx"

// Each is a way to write numbers, with the numerals for 1, 2 and 7.
const kinds: List<(Numerals, Text, Text, Text)> = [
  (:digits, "1", "2", "7"),
  (:upper_roman, "I", "II", "VII"),
  (:lower_roman, "i", "ii", "vii"),
  (:letters, "A", "B", "G"),
]

fn style_of(numerals: Numerals) -> Style {
  Style { series: [Series { ..figures, numerals, labels: [`Figure {n}:`, `Fig {n}.`] }] }
}

// Each @ is a place where a number would be read, or be doubtful.
const places: List<Text> = [
  "figure @",
  "figures @",
  "Fig @ a",
  "figure ONE, @ a",
  "figures ONE and @",
  "figures ONE–@",
  "figure ONE through figure @",
  "figures ONE (a b) and @",
  "figures ONE; @",
  "figure ??@",
]

test "wherever a file's name stands, it's read as a word with no number would be" {
  (numerals, one, two, seven) = each(kinds)
  captions = "Figure {two}: a\nFigure {one}: b\n\n"
  place = each(places).replace("ONE", one)
  expected = outcome(captions + place, style_of(numerals))
  for number in [two + "", seven + "", "{two}.1", "{two}(a)", "{two}(a)-(c)"] {
    name = "{number}.png"
    expect outcome(captions + place.replace("@", name), style_of(numerals))
      == expected.replace("@", name)
  }
}

fn is_kept(name: Str) -> Bool {
  text = "Figure 2: a\n\nfigure {name}\n\nFig {name}"
  result = renumber.apply(text, style_of(:digits))
  result.text.count(" {name}") == 2 and result.table.size == 1 and result.problems.is_empty()
}

test "an extension counts in any case, after any suffix, but only as a whole word" {
  lower = each(extensions.words().list())
  number = each("2", "2b", "2bis", "2A(1)", "2a-c")
  for extension in [lower + "", lower.upper_ascii(), lower[..1].upper_ascii() + lower[1..]] {
    for after in ["", ".", ">)", "_", " a", "を"] { expect is_kept("{number}.{extension}{after}") }
    for after in ["s", "2", "é", "\u{301}"] { expect not is_kept("{number}.{extension}{after}") }
  }
}

test "a number that doesn't end a file's name is renumbered" {
  rest = each(" weir.png", ". png", ".txt", ".The", "a, b.png")
  expect outcome("Figure 2: a / figure 2{rest}", markdown) == "Figure 1: a / figure 1{rest}"
}
