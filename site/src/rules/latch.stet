// What README.md promises about the latch, in its own figures. As in promises.stet, each function
// is a test that's proved for any moves. It keeps its own score of a whole game, and the latch has
// to be up just when that says that the job is done.
part of piano

import ./job { hammers_among }
import ./sneeze { aims_at_treble }

pub fn lifts_on_tuesday(seed: u16, moves: [Move]) -> Bool {
  claim result

  var piano = Piano(seed, day: :tuesday), strikes = 0
  for move in moves {
    invariant piano.day == :tuesday and piano.job.progress == min(strikes, 5)

    notes = piano.play(move)
    if [21, 22, 23].all(key => notes.any(note => note.key == key)) { strikes += 1 }
  }

  piano.job.is_latched() == (strikes < 5)
}

pub fn lifts_on_wednesday(seed: u16, moves: [Move]) -> Bool {
  claim result

  var piano = Piano(seed, day: :wednesday), row = 0, is_done = false
  for move in moves {
    invariant piano.day == :wednesday and piano.job.progress == (if is_done { 12 } else { row })
    invariant is_done or row < 12

    notes = piano.play(move)
    row = if notes.any(note => not note.is_muffled()) { 0 } else { row + notes.size }
    if row >= 12 { is_done = true }
  }

  piano.job.is_latched() == not is_done
}

pub fn lifts_on_thursday(seed: u16, moves: [Move]) -> Bool {
  claim result

  var piano = Piano(seed, day: :thursday), ticks = 0, is_done = false
  for move in moves {
    invariant piano.day == :thursday and piano.job.progress == (if is_done { 300 } else { ticks })
    invariant is_done or ticks < 300

    piano.play(move)
    if move is not :tick { continue }
    ticks = if piano.hamster.cheeks >= 100 and piano.hamster.sits_on(14) { ticks + 1 } else { 0 }
    if ticks >= 300 { is_done = true }
  }

  piano.job.is_latched() == not is_done
}

// Each sneeze starts the score again. That the seeds of the one before are all down is only tested.
pub fn lifts_on_friday(seed: u16, moves: [Move]) -> Bool {
  claim result

  var piano = Piano(seed, day: :friday), landed = List<Key>(), counts = false, is_done = false
  for move in moves {
    invariant piano.day == :friday and piano.job.is_latched() == not is_done
    invariant counts or landed.is_empty()
    invariant is_done or piano.job.hits == (if counts { some(landed) } else { none })

    before = piano.hamster
    landing = piano.mess.fliers.filter_map(tile => tile.hammer_it_trips())
    piano.play(move)
    if move is not :tick { continue }
    if before.nose.is_winding_up() and not piano.hamster.nose.is_winding_up() {
      counts = before.cheeks >= 100 and not aims_at_treble(before.x)
      landed = []
    } else if counts {
      landed.extend(landing)
    }

    prove is_done or piano.job.progress == min(hammers_among(landed), 18)
    if hammers_among(landed) >= 18 { is_done = true }
  }

  piano.job.is_latched() == not is_done
}
