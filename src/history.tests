test "a bay is drowned when it loses a quarter of a burst more than in its worst turn alone" {
  history = History { alone: [2, 10, 4] }
  expect not history.is_drowned(17)
  expect history.is_drowned(18)
  expect not History {}.is_drowned(7) and History {}.is_drowned(8)
}

test "a bay's usual loss is the middle one alone, or the lower of two, or else 0" {
  expect History {}.usual_loss() == 0
  expect History { alone: [25] }.usual_loss() == 25
  expect History { alone: [25, 3] }.usual_loss() == 3
  expect History { alone: [2, 10, 4] }.usual_loss() == 4
  expect History { alone: [32, 32, 0, 0, 32, 0, 32, 1] }.usual_loss() == 1
  expect History { alone: [32, 32, 0, 0, 32, 0, 32, 32] }.usual_loss() == 32
}

test "an old loss is forgotten after eight more turns alone" {
  var history = History {}
  history.add_alone(32)
  for _ in 0..7 { history.add_alone(0) }
  expect not history.is_drowned(32)
  history.add_alone(0)
  expect history.is_drowned(8)
}

test "a bay that keeps losing in company is due a turn alone" {
  var history = History {}
  for _ in 0..100 { history.add_in_company(7) }
  for _ in 0..7 { history.add_in_company(8) }
  expect not history.is_due_a_turn_alone()
  history.add_in_company(8)
  expect history.is_due_a_turn_alone()
  history.add_alone(8)
  expect not history.is_due_a_turn_alone()
}

test "a weak bay is due turns alone after 32 good turns in a row, until it's no longer weak" {
  var history = History { alone: [32, 32] }
  for _ in 0..31 { history.add_in_company(7) }
  history.add_in_company(8)
  for _ in 0..32 {
    expect not history.is_due_a_turn_alone()
    history.add_in_company(7)
  }

  for _ in 0..7 {
    expect history.is_due_a_turn_alone()
    history.add_alone(0)
  }

  expect not history.is_due_a_turn_alone()
}
