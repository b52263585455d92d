test "a number points to an item only if no other has it" {
  index = Index([[4], [2, 1], [4], [2, 10]])
  expect index.find([2, 1]) == :found(1)
  expect index.find([2, 10]) == :found(3)
  expect index.find([4]) == :duplicated
  expect index.find([2]) == :missing
}

test "the numbers between two others come in order and once each" {
  index = Index([[4], [2, 10], [3], [2, 9], [3], [2]])
  expect index.between([2], [4]) == [[2, 9], [2, 10], [3]]
  expect index.between([1], [2, 10]) == [[2], [2, 9]]
  expect index.between([3], [3]).is_empty() and index.between([4], [2]).is_empty()
}
