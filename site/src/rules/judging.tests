test "the side that's ahead of all the others wins, and a shared lead is a tie" {
  rule = Rule.contest(:most, 4)
  expect rule.judge([0, 0, 1, 1, 2, 2, 3, 3, 3, 3]) == 3
  expect rule.judge([0, 0, 0, 0, 1, 1, 1, 2, 2, 2]) == 0
  expect rule.judge([0, 0, 0, 1, 1, 2, 2, 3, 3, 3]) == 4
}

test "cards that are on no side can't win" {
  expect Rule.contest(:most, 2).judge([2, 2, 2, 2, 2, 2, 2, 2, 2, 1]) == 1
  expect Rule.contest(:most, 2).judge([2; 10]) == 2
}

test "a suit that never turns up is the rarest, unless another doesn't either" {
  rule = Rule.contest(:fewest, 4)
  expect rule.judge([0, 0, 0, 0, 1, 1, 1, 1, 1, 3]) == 2
  expect rule.judge([0, 0, 0, 0, 1, 1, 1, 1, 1, 1]) == 4
}

test "a number that's on a cut is in the band that begins there" {
  (count, answer) = each((0, 0), (1, 0), (2, 1), (3, 1), (4, 2), (10, 2))
  row: List<Group> = List.filled_by(10, at => if at < count { 0 } else { 1 })
  expect Rule.measure(:count, [2, 4]).judge(row) == answer
}
