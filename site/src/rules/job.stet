// The day's job, which has to be done before his door is unlatched.
import ./day { Day }
import ./hammers { Note }
import ./hamster { Hamster }
import ./layout { Key, ticks_per_second }
import ./sneeze { aims_at_treble }

pub const top_three: List<Key> = [21, 22, 23]
pub const thursdays_seat: Key = 14

// These count strikes, notes, ticks and hammers.
pub table target_of(day: Day) -> Size {
  :monday    => 0
  :tuesday   => 5
  :wednesday => 12
  :thursday  => 5 * ticks_per_second
  :friday    => 18
}

pub type Job {
  pub readonly day: Day,
  pub readonly progress: Size = 0,
  // The hammers that his last sneeze has landed on, if that was one that counts on Friday.
  pub readonly hammers_hit: Set<Key>? = none,
}
  claim @progress <= target_of(@day)

pub fn Job.new(day: Day) -> Job { Job { day } }

pub fn Job.is_latched(self) -> Bool { @progress < target_of(@day) }

// Counts one tick, in which sneezed seeds landed on the `tripped` hammers.
pub fn Job.step(edit self, notes: [Note], tripped: [Key], before: Hamster, after: Hamster) {
  claim if not old @is_latched() { identical(self, old self) }

  if not @is_latched() { return }
  progress = match @day {
    :tuesday if top_three.all(key => notes.any(note => note.key == key)) => @progress + 1
    :monday | :tuesday => @progress
    :wednesday => if notes.all(note => note.is_muffled()) { @progress + notes.size } else { 0 }
    :thursday => if after.pins(thursdays_seat) { @progress + 1 } else { 0 }
    :friday => @follow_sneeze(tripped, before, after)
  }

  // Several notes or seeds at once can go past the target.
  @progress = min(progress, target_of(@day))
}

// Returns how many hammers have been hit. A run is over long before he can sneeze again, so any
// sneezed seed that lands is from his last sneeze.
fn Job.follow_sneeze(edit self, tripped: [Key], before: Hamster, after: Hamster) -> Size {
  if before.nose.is_winding_up() and not after.nose.is_winding_up() {
    @hammers_hit = if before.is_heavy() and not aims_at_treble(before.x) {
      Set<Key>()
    } else {
      none
    }
  } else if edit @hammers_hit is some(keys) {
    for key in tripped { _ = keys.add(key) }
  }

  @hammers_hit?.size else 0
}
