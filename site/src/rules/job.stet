// The day's job, which has to be done before his door is unlatched.
import ./day { Day }
import ./hammers { Note }
import ./layout { Key, ticks_per_second }

pub const top_three: List<Key> = [21, 22, 23]

// These count strikes, notes, ticks and hammers.
pub table target_of(day: Day) -> Size {
  :monday    => 0
  :tuesday   => 5
  :wednesday => 12
  :thursday  => 5 * ticks_per_second
  :friday    => 18
}

pub type Job { pub readonly day: Day, pub readonly progress: Size = 0 }
  claim @progress <= target_of(@day)

pub fn Job.new(day: Day) -> Job { Job { day } }

pub fn Job.is_latched(self) -> Bool { @progress < target_of(@day) }

// Counts what happened on one tick.
pub fn Job.step(edit self, notes: [Note]) {
  claim if not old @is_latched() { identical(self, old self) }

  if not @is_latched() { return }
  progress = match @day {
    :tuesday if top_three.all(key => notes.any(note => note.key == key)) => @progress + 1
    :wednesday => if notes.all(note => note.is_muffled()) { @progress + notes.size } else { 0 }
    else => @progress
  }

  // A chord can take Wednesday's row past its twelfth note.
  @progress = min(progress, target_of(@day))
}
