// A line on what's happening, and what to try next.
import ./hamster { door_x }
import ./job { thursdays_seat, top_three }
import ./piano { Piano, all_seeds }
import ./scent { best_seed }

// With this many seeds lying about, stale ones can keep him busy for a long time.
const distracting_seeds = 60

const empty_jar = "The seed jar is empty. Sweep up to fill it again."
const stale_seeds = "He's making do with stale seeds. Pour fresh ones nearby to steer him."

pub fn commentary_on(piano: Piano) -> Str {
  // It never sends him to a latched door.
  claim if piano.job.is_latched() {
    not (result.contains("cage") or result.contains("door") or result.contains("ahead of him"))
  }

  // On the days when he needs a load, it urges chalk only for a sneeze that will do Friday's job.
  // The marked hammers start at column 120, and he can sit on one from up to 6 tiles short of it.
  spec is_at_marks = piano.hamster.x >= 120.0 - 6.0
  claim if piano.job.is_latched()
      and piano.day is :thursday | :friday
      and result.contains("chalk") {
    piano.day == :friday and piano.hamster.cheeks >= 100 and is_at_marks
  }

  // Unless the jar is empty, it asks for a sweep only while there's a warning.
  claim if result.contains("Sweep") { piano.seeds_in_jar == 0 or piano.warnings.is_any_on() }

  hamster = piano.hamster
  match hamster.posture {
    _ if piano.is_in_run() => "There goes the whole load! Mrs Plumley has stopped playing to stare."
    :home(_) => "Gerald is home, and does not wish to discuss it."
    _ if hamster.nose.is_winding_up() => "Something has gone up his nose."
    :stuck(:honey, _) => "Gerald is not stuck in the honey. He is resting."
    _ if piano.job.is_latched() => advice_on_job(piano)
    _ if hamster.is_heavy() and hamster.x > door_x - 10.0 =>
      "His cheeks won't fit through the door. Try a pinch of chalk."
    _ if hamster.is_heavy() =>
      "He's so heavy that he silences the notes he sits on. Now for the chalk?"
    _ if piano.seeds_in_jar == 0 => empty_jar
    :asleep => "Gerald is asleep. Pour some seeds near him, and lure him to his cage."
    _ if is_distracted(piano) => stale_seeds
    else => "Gerald follows his nose. Keep pouring fresh seeds just ahead of him."
  }
}

fn advice_on_job(piano: Piano) -> Str {
  hamster = piano.hamster
  pins_top_three = top_three.any(key => hamster.pins(key))
  match piano.day {
    :tuesday if pins_top_three =>
      "He's holding the marked hammers down. Lure him off, or try chalk."
    :tuesday if piano.warnings.heap_ticks > 0 => "Honey would spill off that heap. Sweep up first."
    :tuesday => "Spread honey over the marked hammers, and the ones just below them."
    :wednesday => "Spread chalk to and fro along the whole piano, to muffle every note."
    :thursday if hamster.pins(thursdays_seat) =>
      "That's the spot. Keep him there with a few fresh seeds."
    :friday if pins_top_three => "He's in place, with a full load. Now for a pinch of chalk!"
    _ if hamster.cheeks == all_seeds =>
      "He has every seed, so nothing can lure him until he sneezes."
    _ if piano.seeds_in_jar == 0 => empty_jar
    _ if piano.warnings.chalk_ticks > 0 => "Sweep up that white dust, or he'll sneeze too soon."
    _ if not hamster.is_heavy() => "Pour seeds beside Gerald until he has 100 in his cheeks."
    _ if is_distracted(piano) => stale_seeds
    :thursday => "He has his load. Lead him to the marked hammer with fresh seeds."
    else => "He has his load. Lead him to the marked hammers with fresh seeds."
  }
}

fn is_distracted(piano: Piano) -> Bool {
  if piano.mess.loose_seeds() < distracting_seeds { return false }
  best = best_seed(piano.mess, piano.hamster.x, piano.hamster.facing.sign)
  best is some(column) and not piano.mess.has_fresh_seed(column)
}
