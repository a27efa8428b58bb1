// The day's job, which has to be done before his door is unlatched.
import ./day { Day }
import ./hammers { Note }
import ./hamster { Hamster }
import ./layout { Key, all_keys, ticks_per_second }
import ./sneeze { aims_at_treble }

pub const top_three: List<Key> = [21, 22, 23]
pub const thursdays_seat: Key = 14

// These count strikes, notes, ticks and hammers.
pub table target_of(day: Day) -> Size {
  :monday    => 0
  :tuesday   => 5
  :wednesday => 12
  :thursday  => 5 * ticks_per_second
  :friday    => 18
}

pub type Job {
  pub readonly day: Day,
  pub readonly progress: Size = 0,
  // The hammer that each seed of his last sneeze has landed on, if that sneeze counts on Friday.
  pub readonly hits: List<Key>? = none,
}
  claim @progress <= target_of(@day)
  claim if @day == :friday {
    @progress == (if @hits is some(keys) { min(hammers_among(keys), 18) } else { 0 })
  }

pub fn Job.new(day: Day) -> Job { Job { day } }

pub fn Job.is_latched(self) -> Bool { @progress < target_of(@day) }

// Over one tick of Friday's job, a sneeze starts the list of hits again, and otherwise it's added
// to.
pub spec fn Job.follows_sneeze_from(
  self,
  earlier: Job,
  tripped: [Key],
  before: Hamster,
  after: Hamster,
) -> Bool {
  if earlier.day != :friday or not earlier.is_latched() { return true }
  if before.nose.is_winding_up() and not after.nose.is_winding_up() {
    if before.cheeks >= 100 and not aims_at_treble(before.x) {
      @hits is some(keys) and keys.is_empty()
    } else {
      @hits is none
    }
  } else if earlier.hits is some(so_far) {
    @hits is some(keys) and keys == so_far + tripped
  } else {
    @hits is none
  }
}

// Counts one tick, in which sneezed seeds landed on the `tripped` hammers.
pub fn Job.step(edit self, notes: [Note], tripped: [Key], before: Hamster, after: Hamster) {
  claim if not old @is_latched() { identical(self, old self) }
  claim @follows_sneeze_from(old self, tripped, before, after)

  if not @is_latched() { return }
  progress = match @day {
    :tuesday if top_three.all(key => notes.any(note => note.key == key)) => @progress + 1
    :monday | :tuesday => @progress
    :wednesday => if notes.all(note => note.is_muffled()) { @progress + notes.size } else { 0 }
    :thursday => if after.pins(thursdays_seat) { @progress + 1 } else { 0 }
    :friday => follow_sneeze(edit @hits, tripped, before, after)
  }

  // Several notes or seeds at once can go past the target.
  @progress = min(progress, target_of(@day))
}

// Returns how many hammers have been hit. A run is over long before he can sneeze again, so any
// sneezed seed that lands is from his last sneeze.
fn follow_sneeze(edit hits: List<Key>?, tripped: [Key], before: Hamster, after: Hamster) -> Size {
  if before.nose.is_winding_up() and not after.nose.is_winding_up() {
    hits = if before.is_heavy() and not aims_at_treble(before.x) { List<Key>() } else { none }
  } else if edit hits is some(keys) {
    keys.extend(tripped)
  }

  if hits is some(keys) { hammers_among(keys) } else { 0 }
}

pub fn hammers_among(keys: [Key]) -> Size {
  claim result == range_list(0, 24).count(hammer => keys.any(key => key == hammer))
  claim if keys.is_empty() { result == 0 }

  all_keys.count(key => keys.has(key))
}
