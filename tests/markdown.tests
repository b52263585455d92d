import renumber { markdown }

const edited: [u8] = embed "../demo/mill.md"
const expected: [u8] = embed "golden/mill.md"

test "the demo's document is renumbered" {
  result = renumber.apply(edited.utf8_lossy(), markdown)
  expect result.text == expected.utf8_lossy()
  expect result.table.size == 10
  expect result.problems.map(problem => "{problem}")
    == ["line 6: refers to section 2, which is missing"]
}

test "a caption may be emphasized" {
  caption = each("Table 7: x", "*Table 7. x*", "**Table 7:** x", "**Table 7**: x")
  text = "{caption}\n\nSee table 7."
  expect renumber.apply(text, markdown).text == text.replace("7", "1")
}
