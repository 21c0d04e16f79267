test "the parts that lose the most are rounded up" {
  expect apportion([14, 27, 36, 23], 10, 10) == [1, 3, 4, 2]
}

test "the earlier part wins a tie" { expect apportion([4, 4, 4], 10, 1) == [1, 0, 0] }

test "rises and falls can cancel" {
  expect apportion([-14, -14, 28], 10, 0) == [-1, -2, 3]
  expect apportion([-4, -4, -4], 10, -1) == [0, 0, -1]
}

test "a part that's exact is left alone" { expect apportion([0, 20, 1], 10, 3) == [0, 2, 1] }
