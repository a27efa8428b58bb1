// The status line's hint for a player who has tabbed to the piano.
import browser

pub const words = "The arrow keys move the jar, the space bar pours, and Enter plays the key below."

// Any of the mouse's buttons gives the piano the focus too, so a click puts the hint off until the
// focus has moved on.
type State = ready | showing | put_off | retired

var state = State.ready
pub live is_showing = @state == :showing

pub fn hear_mousedown() {
  if @state != :retired { @state = :put_off }
}

pub fn hear_focus() {
  if @state == :ready { @state = :showing }
}

// If it's the whole window that has been left, a click's focus will come back with it.
pub fn hear_blur() {
  if @state == :showing or (@state == :put_off and document.has_focus()) { @state = :ready }
}

// A player who has poured, or has played a key with a pointer, never needs it again.
pub fn retire() { @state = :retired }
