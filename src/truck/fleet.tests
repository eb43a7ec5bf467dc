test "blank lines and repeats are ignored, however the lines end" {
  expect parse("t4\r\nt1\n\n \t\nt4\nt2").keys() == ["t4", "t1", "t2"]
  expect parse("").is_empty()
}

test "a line that's no truck's name is refused by its number, which counts the blank ones" {
  expect parse("t1\n\n{each("../x", "t2 ", ".t", "t".repeat(101))}\n") fails BadLine { number: 3 }
  expect parse(['t', '\n', 0xff]) fails BadLine { number: 2 }
}
