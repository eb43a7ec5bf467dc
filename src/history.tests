test "a bay is drowned when it loses a quarter of a burst more than in its worst turn alone" {
  history = History { alone: [2, 10, 4] }
  expect not history.is_drowned(17)
  expect history.is_drowned(18)
  expect not History {}.is_drowned(7) and History {}.is_drowned(8)
}

test "an old loss is forgotten after eight more turns alone" {
  var history = History {}
  history.add_alone(32)
  for _ in 0..7 { history.add_alone(0) }
  expect not history.is_drowned(32)
  history.add_alone(0)
  expect history.is_drowned(8)
}

test "a bay that keeps losing in company is due a turn alone" {
  var history = History {}
  for _ in 0..100 { history.add_in_company(7) }
  for _ in 0..7 { history.add_in_company(8) }
  expect not history.is_due_a_turn_alone()
  history.add_in_company(8)
  expect history.is_due_a_turn_alone()
  history.add_alone(8)
  expect not history.is_due_a_turn_alone()
}
