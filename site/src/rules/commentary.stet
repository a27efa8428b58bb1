// A line on what's happening, and what to try next.
import ./hamster { door_x }
import ./piano { Piano }
import ./scent { best_seed }

// With this many seeds lying about, stale ones can keep him busy for a long time.
const distracting_seeds = 60

pub fn commentary_on(piano: Piano) -> Str {
  hamster = piano.hamster
  match hamster.posture {
    _ if piano.is_in_run() => "There goes the whole load! Mrs Plumley has stopped playing to stare."
    :home(_) => "Gerald is home, and does not wish to discuss it."
    _ if hamster.nose.is_winding_up() => "Something has gone up his nose."
    :stuck(:honey, _) => "Gerald is not stuck in the honey. He is resting."
    _ if hamster.is_heavy() and hamster.x > door_x - 10.0 =>
      "His cheeks won't fit through the door. Try a pinch of chalk."
    _ if hamster.is_heavy() =>
      "He's so heavy that he silences the notes he sits on. Now for the chalk?"
    _ if piano.seeds_in_jar == 0 => "The seed jar is empty. Sweep up to fill it again."
    :asleep => "Gerald is asleep. Pour some seeds near him, and lure him to his cage."
    _ if piano.mess.loose_seeds() >= distracting_seeds and smells_only_stale_seeds(piano) =>
      "He's making do with stale seeds. Pour fresh ones nearby to steer him."
    else => "Gerald follows his nose. Keep pouring fresh seeds just ahead of him."
  }
}

fn smells_only_stale_seeds(piano: Piano) -> Bool {
  best = best_seed(piano.mess, piano.hamster.x, piano.hamster.facing.sign)
  best is some(column) and not piano.mess.has_fresh_seed(column)
}
