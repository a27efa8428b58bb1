// The page's state, and all the ways in which it changes.
import ./rules/hammers { Note }
import ./rules/layout { ticks_per_second }
import ./rules/piano { Piano, most_ticks_per_frame }

// A note whose string is still shaking.
pub data Echo { note: Note, age: Int = 0 }

pub const echo_ticks = 70

pub var piano = new_piano()
pub var echoes: List<Echo> = []
pub var clock = 0

// The part of a tick that the last frame left over.
var spare_ticks = 0.0

fn new_piano() -> Piano { Piano(u16(Random.below(65_536))) }

// After a long gap, as when the tab has been hidden, the piano goes on from where it was.
pub fn run_frame(milliseconds: F64) {
  due = @spare_ticks + milliseconds * F64(ticks_per_second) / 1000.0
  @spare_ticks = due - due.floor()
  ticks = due.floor().to_int_clamped(0, most_ticks_per_frame)
  @clock += ticks

  notes = @piano.advance(ticks)
  for edit echo in @echoes { echo.age += ticks }
  @echoes.retain(echo => echo.age < echo_ticks)
  for note in notes { @echoes.push(Echo { note }) }
}
