// Whether the piano can be heard.
import ./rules/hammers { Note }
import ./speaker { Speaker }

// A browser allows sound only after a press, so the page starts out waiting for one.
type Setting = waiting | on | off

var setting = Setting.waiting
pub live is_on = @setting == :on

// Pouring or playing a key starts the sound, unless the player has turned it off.
pub fn start_unless_off() {
  if @setting != :off { turn_on() }
}

// Asks the browser again for the sound that the player has already started.
pub fn retry() {
  if @is_on { Speaker.switch_on() }
}

// The player has switched the sound on, but the browser has yet to start it.
pub fn is_starting() -> Bool { @is_on and Speaker.is_starting() }

pub fn toggle() {
  if not @is_on { return turn_on() }
  @setting = :off
  Speaker.damp()
}

fn turn_on() {
  @setting = :on
  Speaker.switch_on()
}

pub fn play(note: Note) {
  claim before Speaker.strike(key, _) { key == note.key }

  if @is_on { Speaker.strike(note.key, note.clearness()) }
}
