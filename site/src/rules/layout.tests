test "the hammers lie between the bed and the doorstep" {
  expect key_under(14) is none
  expect key_under(15) == 0 and key_under(19) == 0 and key_under(20) == 1
  expect key_under(134) == 23
  expect key_under(135) is none
}

test "the middle of a hammer is on that hammer" (key: Key) {
  expect key_under(column_at(middle_of(key))) == key
}

test "a place beyond the floor counts as its nearest end" {
  expect column_at(-40.0) == 0 and column_at(900.0) == 137
}

test "past either end of the keys, the nearest is the one at that end" {
  expect [0, 14, 19, 20, 129, 130, 135, 137].map(column => Int(nearest_key(Column(column))))
    == [0, 0, 0, 1, 22, 23, 23, 23]
}
