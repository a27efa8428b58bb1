// A count of all that has gone wrong in this assembly, and the gold stars that it earns.
import ./hammers { Glue, Note }
import ./hamster { heavy_load }
import ./layout { Key }

pub data Tally {
  ticks_at_large: Int = 0,
  flings: Int = 0,
  terrible_chords: Int = 0,
  muffled_notes: Int = 0,
  silenced_notes: Int = 0,
  biggest_sneeze: Int = 0,
  is_home: Bool = false,
}

// Counts the notes of one tick. Neither the tune nor a run ever plays two neighbors at once, so
// that has to be the honey's doing, unless the player pressed one and there was no glue between.
pub fn Tally.hear(edit self, notes: [Note], glue: [Glue], pressed: [Key]) {
  @muffled_notes += notes.count(note => note.is_muffled())
  is_terrible = notes.any(low => notes.any(high => {
    high.key == low.key + 1
      and (glue[low.key] > 0 or not (pressed.has(low.key) or pressed.has(high.key)))
  }))

  if is_terrible { @terrible_chords += 1 }
}

// Counts one tick of the hamster's day.
pub fn Tally.watch(edit self, seeds_sneezed: Int, is_home: Bool) {
  @biggest_sneeze = max(@biggest_sneeze, seeds_sneezed)
  @is_home = is_home
  if not is_home { @ticks_at_large += 1 }
}

pub table Star | task: Str {
  fling        | "Catapult him"
  chord        | "Glue a terrible chord"
  muffle       | "Muffle a string"
  silence      | "Have him silence a note"
  sneeze       | "Sneeze a full load"
  home         | "Get him home"
}

pub fn Tally.has_earned(self, star: Star) -> Bool {
  match star {
    :fling => @flings > 0
    :chord => @terrible_chords > 0
    :muffle => @muffled_notes > 0
    :silence => @silenced_notes > 0
    :sneeze => @biggest_sneeze >= heavy_load
    :home => @is_home
  }
}

pub fn Tally.star_count(self) -> Size { Star.all.count(star => @has_earned(star)) }
