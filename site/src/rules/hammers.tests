// Kicks a hammer, and returns all that's heard until it's back at rest.
fn play(edit hammers: Hammers, key: Key) -> List<Note> {
  hammers.kick(key)
  var notes = List<Note>()
  for _ in 0..swing_ticks { notes.append(hammers.step()) }
  notes
}

fn keys_heard(edit hammers: Hammers, key: Key) -> List<Int> {
  play(edit hammers, key).map(note => Int(note.key))
}

test "a hammer rises, sounds once at its string, and falls back" {
  var hammers = Hammers()
  hammers.kick(9)
  for lift in [1.25, 2.5, 3.75] {
    expect hammers.step().is_empty()
    expect hammers.row[9].lift() == lift
  }

  expect hammers.step() == [Note { key: 9, dust: 0 }]
  expect hammers.row[9].lift() == 5.0
  for _ in 0..14 { expect hammers.step().is_empty() }
  expect hammers.row[9].lift() == 0.0
}

test "honey joins hammers on both sides, as far as the first dry gap" {
  var hammers = Hammers()
  for gap in [3, 4, 5, 7] { expect hammers.soak_up_honey(gap) }
  expect keys_heard(edit hammers, 4) == [3, 4, 5, 6]
  expect keys_heard(edit hammers, 8) == [7, 8]
  expect keys_heard(edit hammers, 2) == [2]
}

test "a tile of honey lasts for six chords" {
  var hammers = Hammers()
  expect hammers.soak_up_honey(22)
  for _ in 0..6 { expect keys_heard(edit hammers, 23) == [22, 23] }
  expect keys_heard(edit hammers, 23) == [23]
}

test "a gap holds four tiles of honey" {
  var hammers = Hammers()
  for _ in 0..4 { expect hammers.soak_up_honey(0) }
  expect not hammers.soak_up_honey(0)
}

test "each strike shakes some chalk off the string" {
  var hammers = Hammers()
  hammers.dust_string(5, 2)
  for dust in [2, 1, 0, 0] { expect play(edit hammers, 5) == [Note { key: 5, dust }] }
}

test "a pinned hammer is silent, even in a glued chord" {
  var hammers = Hammers()
  expect hammers.soak_up_honey(5)
  hammers.pin(5, true)
  expect keys_heard(edit hammers, 6) == [6]
  hammers.pin(5, false)
  expect keys_heard(edit hammers, 6) == [5, 6]
}

test "a hammer that's pinned on its way up never strikes" {
  var hammers = Hammers()
  hammers.kick(5)
  for _ in 0..each(0..4) { expect hammers.step().is_empty() }
  hammers.pin(5, true)
  for _ in 0..swing_ticks { expect hammers.step().is_empty() }
}

test "wiping takes off the honey and the chalk" {
  var hammers = Hammers()
  expect hammers.soak_up_honey(5)
  hammers.dust_string(5, 40)
  hammers.wipe_clean()
  expect play(edit hammers, 5) == [Note { key: 5, dust: 0 }]
}
