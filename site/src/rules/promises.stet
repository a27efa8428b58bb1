// What README.md promises about a stretch of play, in its own figures. Each function here is a test
// that's proved for any piano and any moves, and the page calls none of them.
part of piano

import ./layout { ticks_per_second }
import ./posture { longest_mishap }
import ./sneeze { longest_carry }

// All that can happen to a piano. A frame is proved to be the same as a few ticks.
pub type Move = pour(Stuff, Point) | press(Key) | sweep | tick

fn Piano.play(edit self, move: Move) -> ignorable List<Note> {
  match move {
    :pour(stuff, from) => @pour(stuff, from)
    :press(key) => @press(key)
    :sweep => @sweep()
    :tick => return @tick()
  }

  []
}

pub spec fn ticks_in(moves: [Move]) -> Int { moves.count(move => move is :tick) }

pub spec fn lasts(moves: [Move], milliseconds: Int) -> Bool {
  ticks_in(moves) * 1000 >= milliseconds * ticks_per_second
}

// Whatever you do, he's free within 3.5 seconds.
pub fn gets_free(edit piano: Piano, moves: [Move]) -> Bool {
  claim if lasts(moves, 3500) { result }

  for done, move in moves {
    invariant piano.hamster.posture.ticks_to_freedom() + ticks_in(moves[..done]) <= longest_mishap

    if piano.hamster.posture is :asleep | :afoot | :home(_) { return true }
    piano.play(move)
  }

  piano.hamster.posture is :asleep | :afoot | :home(_)
}

// Whatever you do, his cheeks are empty within 90 seconds.
pub fn empties_cheeks(edit piano: Piano, moves: [Move]) -> Bool {
  claim if lasts(moves, 90_000) { result }

  for done, move in moves {
    invariant if piano.hamster.cheeks > 0 {
      piano.hamster.nose.sneeze_in + ticks_in(moves[..done]) <= longest_carry
    }

    if piano.hamster.cheeks == 0 { return true }
    piano.play(move)
  }

  piano.hamster.cheeks == 0
}

// However he gets out of the honey, he has 6 seconds of freedom before it can catch him again. Time
// in the air or in the doorway doesn't count.
pub fn stays_out_of_honey(edit piano: Piano, moves: [Move]) -> Bool {
  claim result

  if piano.hamster.posture is not :stuck(:honey, _) { return true }
  piano.play(:tick)
  if piano.hamster.posture is :stuck(:honey, _) { return true }

  var free_ticks = 0
  for move in moves {
    invariant piano.hamster.posture is not :stuck(:honey, _)
    invariant piano.hamster.tiptoe_ticks + free_ticks >= 360

    if move is :tick and piano.hamster.posture is :asleep | :afoot { free_ticks += 1 }
    piano.play(move)
    if piano.hamster.posture is :stuck(:honey, _) { return free_ticks >= 6 * ticks_per_second }
  }

  true
}

// Once he has sneezed, nothing can tickle his nose again in under 3 seconds.
pub fn rests_after_sneezing(edit piano: Piano, moves: [Move]) -> Bool {
  claim if not lasts(moves, 3000) { result }

  if not piano.hamster.nose.is_winding_up() { return true }
  piano.play(:tick)
  if piano.hamster.nose.is_winding_up() { return true }
  for done, move in moves {
    invariant piano.hamster.nose.ticks_of_peace() + ticks_in(moves[..done]) >= 180

    piano.play(move)
  }

  not piano.hamster.nose.is_winding_up()
}

// Every landing leaves him on his feet and sulking, and he isn't asleep in under 12 seconds.
pub fn stays_awake_after_landing(edit piano: Piano, moves: [Move]) -> Bool {
  claim if not lasts(moves, 12_000) { result }

  if piano.hamster.posture is not :flung(_) { return true }
  piano.play(:tick)
  if piano.hamster.posture is :flung(_) { return true }
  if piano.hamster.posture is not :afoot or not piano.hamster.is_sulking() { return false }
  for done, move in moves {
    invariant piano.hamster.ticks_to_sleep() + ticks_in(moves[..done]) >= 720

    piano.play(move)
  }

  piano.hamster.posture is not :asleep
}

// Once he has smelled a seed, he isn't asleep in under 12 seconds, whatever he was doing then.
pub fn stays_awake_after_smelling(edit piano: Piano, moves: [Move]) -> Bool {
  claim if not lasts(moves, 12_000) { result }

  piano.play(:tick)
  if not piano.hamster.smells_seed() { return true }
  for done, move in moves {
    invariant piano.hamster.ticks_to_sleep() + ticks_in(moves[..done]) >= 720

    piano.play(move)
  }

  piano.hamster.posture is not :asleep
}

// Whatever else you do, a key that you press sounds within 0.15 seconds, unless he silences it.
pub fn sounds_when_pressed(edit piano: Piano, key: Key, moves: [Move]) -> Bool {
  claim if lasts(moves, 150) { result }

  piano.press(key)
  for done, move in moves {
    invariant piano.awaited.has(key)
    invariant piano.hammers.row[key].ticks_to_strike() + ticks_in(moves[..done]) <= 8

    if piano.hamster.cheeks >= 100 and piano.hamster.sits_on(key) { return true }
    if piano.play(move).any(note => note.key == key) { return true }
  }

  false
}

// Whatever you do, there's never a warning to sweep up a piano that has only honey in it.
pub fn never_warns_of_honey(seed: u16, day: Day, moves: [Move]) -> Bool {
  claim result

  var piano = Piano(seed, day: day)
  for move in moves {
    invariant if piano.warnings.is_any_on() { piano.mess.has(:chalk) or piano.mess.has(:seed) }

    piano.play(move)
  }

  piano.warnings == Warnings {} or piano.mess.has(:chalk) or piano.mess.has(:seed)
}

// A warning of a heap lasts 2 seconds, unless there's no chalk or seed left in the piano.
pub fn goes_on_warning_of_heap(edit piano: Piano, moves: [Move]) -> Bool {
  claim if not lasts(moves, 2000) { result }

  if piano.warnings.heap_ticks > 0 { return true }
  piano.play(:tick)
  if piano.warnings.heap_ticks == 0 { return true }
  for done, move in moves {
    invariant piano.warnings.heap_ticks + ticks_in(moves[..done]) >= 120

    piano.play(move)
    if not (piano.mess.has(:chalk) or piano.mess.has(:seed)) { return true }
  }

  piano.warnings.heap_ticks > 0
}

// These are the four figures that the page shows.
pub proof fn keeps_every_seed(piano: Piano) {
  claim piano.seeds_in_jar + piano.mess.loose_seeds() + piano.hamster.cheeks + piano.hamster.bowl
    == 500
}
