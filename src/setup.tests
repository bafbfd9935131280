test "a threading is read an end at a time, and may leave a shaft empty" {
  threading = Threading.read("1942") else panic("it's well written")
  expect threading.shafts == [0, 8, 3, 1] and threading.highest_shaft() == 9
}

test "a tie-up keeps its treadles in order, even two that are tied alike" {
  expect TieUp.read("41/9/14") == TieUp { treadles: [[3, 0], [8], [0, 3]] }
}

test "the shortest and the longest values are read, and are written back as they were" {
  threading = each("1", "123456789876543212345678")
  tie_up = each("1", "987654321", "1/2/3/4/5/6/7/8/9/12")
  expect Threading.read(threading).map(read => "{read}") == threading
  expect TieUp.read(tie_up).map(read => "{read}") == tie_up
}

test "a badly written threading is refused" {
  expect Threading.read(each("", "0", "120", "1:", "1 2", "1,2", "1/2", "+12", "１２")) is none
  expect Threading.read("1".repeat(25)) is none
}

test "a badly written tie-up is refused" {
  expect TieUp.read(each("", "/", "12/", "/12", "12//34", "10", "1a", "12,34", "11", "2/131"))
    is none
  expect TieUp.read("1/2/3/4/5/6/7/8/9/12/13") is none
}
