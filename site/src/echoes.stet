// The notes whose strings are still shaking.
import ./rules/hammers { Note }

pub data Echo { note: Note, age: Int = 0 }

pub const echo_ticks = 70

pub var ringing: List<Echo> = []

// Lets a frame go by, in which these notes were struck.
pub fn advance(ticks: Size, notes: [Note]) {
  for edit echo in @ringing { echo.age += ticks }
  @ringing.retain(echo => echo.age < echo_ticks)
  for note in notes { @ringing.push(Echo { note }) }
}

pub fn clear() { @ringing = [] }
