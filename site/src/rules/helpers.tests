// Steps that the tests of a whole piano share.
import ./day { Day }
import ./hammers { Note }
import ./heaps { Stuff }
import ./layout { Point, middle_of, ticks_per_second }
import ./piano { Piano }
import ./tally { Star }

pub fn each_day() -> Day { Day.all[each(0..5)] }

pub fn keys_of(notes: [Note]) -> List<Int> { notes.map(note => Int(note.key)) }

pub fn stars_of(piano: Piano) -> List<Star> {
  Star.all.filter(star => piano.tally.has_earned(star))
}

pub fn run(edit piano: Piano, ticks: Int) -> ignorable List<Note> {
  var notes = List<Note>()
  for _ in 0..ticks { notes.append(piano.advance(1)) }
  notes
}

pub fn drop(edit piano: Piano, tiles: Int, stuff: Stuff, x: F64) {
  for _ in 0..tiles { piano.pour(stuff, Point { x, y: 2.0 }) }
}

// A new piano, in which he has been fed just this many seeds in his bed, as fast as he can eat.
pub fn fed(seeds: Int, day: Day = :monday, seed: u16 = 1) -> Piano {
  var piano = Piano(seed, day: day)
  while piano.hamster.cheeks < seeds {
    loose = piano.mess.loose_seeds()
    if loose < 5 and piano.hamster.cheeks + loose < seeds { drop(edit piano, 1, :seed, 4.0) }
    run(edit piano, 1)
  }

  piano
}

// The tick is counted from the start of the game.
pub fn run_until_tick(edit piano: Piano, tick: Int) {
  expect piano.tally.ticks_at_large <= tick
  run(edit piano, tick - piano.tally.ticks_at_large)
}

// A second's work on the day's job.
fn work_on_job(edit piano: Piano) {
  x = piano.hamster.x
  match piano.day {
    :monday => {}
    :tuesday => for key in 17..24 { drop(edit piano, 1, :honey, middle_of(key)) }
    :wednesday => for key in 0..24 { drop(edit piano, 2, :chalk, middle_of(key)) }
    _ if piano.is_in_run() => {}
    :friday if piano.hamster.is_heavy() and x > 115.0 => drop(edit piano, 2, :chalk, x)
    :thursday | :friday => {
      mark = if piano.day == :thursday { 87.5 } else { 127.5 }
      seeds = if piano.hamster.is_heavy() { 1 } else { 8 }
      drop(edit piano, seeds, :seed, mark.clamp(x - 10.0, x + 10.0))
    }
  }
}

// Plays as a patient child would, who does the job first. Returns false if he isn't home in time.
pub fn lure_home(edit piano: Piano, seconds: Int, sweeps: Bool = true) -> Bool {
  for second in 0..seconds {
    if piano.hamster.is_home() { return true }
    if sweeps and second % 10 == 9 { piano.sweep() }
    if piano.job.is_latched() {
      work_on_job(edit piano)
    } else {
      if piano.day == :thursday and piano.hamster.is_heavy() {
        drop(edit piano, 1, :chalk, piano.hamster.x)
      }

      drop(edit piano, 1, :seed, piano.hamster.x + 15.0)
    }

    run(edit piano, ticks_per_second)
  }

  false
}
