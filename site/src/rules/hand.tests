fn on_row(x: F64) -> Point { Point { x, y: -21.0 } }

test "the keys end at the wood on every side, and a black one counts for the white one beneath" {
  expect key_at(on_row(14.9)) is none and key_at(on_row(15.0)) == 0
  expect key_at(on_row(134.9)) == 23 and key_at(on_row(135.0)) is none
  expect key_at(Point { x: 124.9, y: -14.0 }) == 21 and key_at(Point { x: 125.0, y: -23.9 }) == 22
  expect key_at(Point { x: 70.0, y: -13.9 }) is none and key_at(Point { x: 70.0, y: -24.0 }) is none
}

test "a slide plays each key that it comes to, however quick it is" {
  var hand = Hand()
  hand.press(:pointer(1), 21)
  expect hand.slide(:pointer(1), on_row(124.9)).is_empty() and hand.keys_down() == [21]
  expect hand.slide(:pointer(1), on_row(132.0)) == [22, 23] and hand.keys_down() == [23]
  expect hand.slide(:pointer(1), on_row(150.0)).is_empty() and hand.keys_down().is_empty()
  expect hand.slide(:pointer(1), on_row(124.0)) == [21, 22, 23] and hand.keys_down() == [21]
  expect hand.slide(:pointer(1), on_row(125.0)) == [22] and hand.keys_down() == [22]
  expect hand.slide(:pointer(1), on_row(-40.0)) == all_keys[..22] and hand.keys_down().is_empty()
}

test "a slide that leaves the row plays nothing until it comes back, and then only that key" {
  var hand = Hand()
  hand.press(:pointer(1), 23)
  for x in [132.0, 60.0] {
    expect hand.slide(:pointer(1), Point { x, y: 20.0 }).is_empty()
  }

  expect hand.keys_down().is_empty()
  expect hand.slide(:pointer(1), on_row(132.0)) == [23]
}

test "a finger that didn't come down on the keys plays none" {
  var hand = Hand()
  expect hand.slide(:pointer(1), on_row(70.0)).is_empty() and hand == Hand()
}

test "a key stays down until the last finger on it is lifted" {
  var hand = Hand()
  hand.press(:pointer(1), 5)
  hand.press(:pointer(2), 5)
  hand.press(:pointer(3), 9)
  hand.lift(:pointer(1))
  expect hand.keys_down() == [5, 9]
  hand.lift(:pointer(2))
  expect hand.keys_down() == [9]
}
