// An image whose alt text has a number, and a caption beside it with that number, are one figure.
import renumber { Row, markdown }

fn weir_and_mill(weir: Int, mill: Int, cited: Str) -> Text {
  "![Figure {weir}: Weir](w.png)\n\n*Figure {weir}: Weir*\n\n"
    + "*Figure {mill}: Mill*\n![Figure {mill}: Mill](m.png)\n\nSee figure {cited}."
}

test "an image and its caption are one figure, whichever comes first" {
  result = renumber.apply(weir_and_mill(2, 1, "1"), markdown)
  expect result.text == weir_and_mill(1, 2, "2")
  expect result.problems == []
  expect result.table == [
    Row { series: "figure", old_number: "2", new_number: "1", line: 1 },
    Row { series: "figure", old_number: "1", new_number: "2", line: 5 },
  ]
}

fn mill_and_weir(mill: Int, weir: Int, cited: Str) -> Text {
  "![Figure {mill}: Mill](m.png)\n*Figure {mill}: Mill*\n\n"
    + "![Figure {weir}: Weir](w.png)\n*Figure {weir}: Weir*\n\nSee figure {cited}."
}

test "two such figures with one number are each flagged once" {
  result = renumber.apply(mill_and_weir(4, 4, "4"), markdown)
  expect result.text == mill_and_weir(1, 2, "??4")
  expect result.problems.map(problem => "{problem}") == [
    "line 1: figure 4 is labeled more than once",
    "line 4: figure 4 is labeled more than once",
    "line 7: refers to figure 4, which is labeled more than once",
  ]
}
