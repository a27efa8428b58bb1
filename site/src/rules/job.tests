import ./hammers { Hammers }

// Hammers 9, 11 and so on strike together, with this much chalk on each one's string.
fn chord(dusts: [Int], is_sat_on: Bool = false) -> List<Note> {
  var hammers = Hammers(), notes = List<Note>()
  for at, dust in dusts {
    hammers.dust_string(9 + 2 * at, dust)
    hammers.pin(9 + 2 * at, is_sat_on)
    hammers.kick(9 + 2 * at)
  }

  for _ in 0..4 { notes.append(hammers.step()) }
  notes
}

test "on Wednesday, notes that strike together count only if they're all muffled" {
  for (notes, progress) in [
    (chord([6]), 11),
    (chord([6, 12]), 12),
    (chord([6, 6, 6]), 12),
    (chord([5]), 0),
    (chord([6, 5]), 0),
    (chord([6, 6, 0]), 0),
    (chord([0, 6], is_sat_on: true), 10),
  ] {
    var job = Job { day: :wednesday, progress: 10 }
    job.step(notes, [], Hamster(), Hamster())
    expect job.progress == progress and job.is_latched() == (progress < 12)
  }
}
