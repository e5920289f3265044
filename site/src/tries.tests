test "tries are numbered in turn, and no number comes round again" {
  var tries = Tries<Text>.new("moment")
  for number in 1..=4 { expect tries.go_back("try {number}") == "moment" }
  expect tries.is_full() and tries.numbers() == [1, 2, 3, 4, 5] and tries.present == 5

  tries.discard(1)
  expect tries.go_back("try 5") == "moment"
  expect tries.carry_on(3, "try 6") == "try 3"
  expect tries.aside.keys().sorted() == [2, 4, 5, 6] and tries.numbers() == [2, 3, 4, 5, 6]

  tries.discard(4)
  expect tries.go_back("more of try 3") == "moment"
  expect tries.aside.keys().sorted() == [2, 3, 5, 6] and tries.present == 7
  expect tries.carry_on(3, "try 7") == "more of try 3"
}
