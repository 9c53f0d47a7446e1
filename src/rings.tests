test "the last link of a ring pauses, and a chain needs no pause" {
  expect choose_pauses([]).is_empty()
  expect choose_pauses([[1], [2], []]) == [false, false, false]
  expect choose_pauses([[1], [0]]) == [false, true]
  expect choose_pauses([[2, 3], [0], [1], []]) == [false, false, true, false]
}

test "a ring through a link that pauses needs no second pause" {
  expect choose_pauses([[1], [0, 2], [1]]) == [false, true, false]
  expect choose_pauses([[1, 2], [0], [0]]) == [false, true, true]
}

test "a link that only waits for a ring, or is only in its way, needn't pause" {
  expect choose_pauses([[1, 2], [0], [], [0]]) == [false, true, false, false]
}
