// A number that ends a file's name is neither a reference nor a label.
import renumber { Row, markdown }
import ./helpers { in_book }

fn pictures(weir: Int, mill: Int) -> Text {
  "![Figure {weir}: Weir](<Figure 2.png>) / ![Figure {mill}: Mill](<Figure 1.png>) / "
    + "<img src=\"Figure 2b.JPG\"> / Open Table 7.csv, and see figure {weir}."
}

test "pictures keep their files" { expect in_book(pictures(2, 1), markdown) == pictures(1, 2) }

test "a file's name in an image's alt text isn't its label" {
  result = renumber.apply("![Figure 2.png](w.png)\n\nFigure 2: Weir", markdown)
  expect result.text == "![Figure 2.png](w.png)\n\nFigure 1: Weir"
  expect result.table == [Row { series: "figure", old_number: "2", new_number: "1", line: 3 }]
  expect result.problems == []
}
