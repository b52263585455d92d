test "a number points to an item only if no other has it" {
  index = Index([[4], [2, 1], [4], [2, 10]])
  expect index.find([2, 1]) == :found(1)
  expect index.find([2, 10]) == :found(3)
  expect index.find([4]) == :duplicated
  expect index.find([2]) == :missing
}
