test "the most troublesome bays come first" {
  good = BayReport {
    bay: 1,
    missed_turns: 8,
    alone: [],
    in_company: [0, 2],
    conflicts: [],
    suspects: [],
  }

  reports = [
    good,
    BayReport { ..good, bay: 2, suspects: [4] },
    BayReport { ..good, bay: 3, alone: [7, 9], missed_turns: 12 },
    BayReport { ..good, bay: 4, alone: [7], conflicts: [5, 6, 7], suspects: [2] },
  ]
  expect format(reports).trim_end() == """
    Bay  Lost alone  In company  Missed  Trouble
      4         21%          3%       8  conflicts with 5, 6, 7; being tested with 2
      3         25%          3%      12  weak by itself; misses its turns
      2           -          3%       8  being tested with 4
      1           -          3%       8
    """
}
