test "headings count up at their own depth, and start again under a new parent" {
  expect by_depth([1, 2, 2, 3, 1, 2]) == [[1], [1, 1], [1, 2], [1, 2, 1], [2], [2, 1]]
  expect by_depth([]).is_empty()
}

test "a skipped level counts as 0" {
  expect by_depth([2, 1, 3, 2]) == [[0, 1], [1], [1, 0, 1], [1, 1]]
}

test by_first_mention {
  0, []           => []
  3, [2, 0, 2, 1] => [2, 3, 1]
  4, [2]          => [2, 3, 1, 4]
  3, []           => [1, 2, 3]
}

test by_chapter {
  [], []                     => []
  [0, 1, 1, 3], []           => [[0, 1], [1, 1], [1, 2], [3, 1]]
  [1, 1, 1, 2, 2], [4, 2, 4] => [[1, 2], [1, 3], [1, 1], [2, 2], [2, 1]]
}
