// After a singular, a dash that's written as a pause in the sentence doesn't make a range.
import renumber { markdown }

test "a table's title isn't the end of a range" {
  result = renumber.apply("Table 2: a\n\nTable 1: b\n\nSee Table 1 - 2020 results.", markdown)
  expect result.text == "Table 1: a\n\nTable 2: b\n\nSee Table 2 - 2020 results."
  expect result.problems == []
}
