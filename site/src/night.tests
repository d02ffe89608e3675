test "a night's code reads back" (night: Night) { expect Night.from_code(night.code()) == night }

test "a code for no night is refused" {
  expect Night.from_code(each("", "tea", "tea-", "tea-0", "tea-101", "tea--1", "rave-1")) is none
}

test "the nights wrap around" {
  expect first_night.plus(1).number == 2
  expect first_night.plus(-1).number == 100
  expect first_night.plus(-1).plus(1) == first_night
}
