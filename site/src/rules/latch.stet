// What README.md promises about the latch, in its own figures. As in promises.stet, each function
// is a test that's proved for any moves. It keeps its own score of a whole game, and the latch has
// to be up just when that says that the job is done.
part of piano

pub fn lifts_on_tuesday(seed: u16, moves: [Move]) -> Bool {
  claim result

  var piano = Piano(seed, day: :tuesday), strikes = 0
  for move in moves {
    invariant piano.day == :tuesday and piano.job.progress == min(strikes, 5)

    notes = piano.play(move)
    if [21, 22, 23].all(key => notes.any(note => note.key == key)) { strikes += 1 }
  }

  piano.job.is_latched() == (strikes < 5)
}

pub fn lifts_on_wednesday(seed: u16, moves: [Move]) -> Bool {
  claim result

  var piano = Piano(seed, day: :wednesday), row = 0, is_done = false
  for move in moves {
    invariant piano.day == :wednesday and piano.job.progress == (if is_done { 12 } else { row })
    invariant is_done or row < 12

    notes = piano.play(move)
    row = if notes.any(note => not note.is_muffled()) { 0 } else { row + notes.size }
    if row >= 12 { is_done = true }
  }

  piano.job.is_latched() == not is_done
}
