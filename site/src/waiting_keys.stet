// The player's keys, on their way to the piano. The key that starts the sound would strike too soon
// to be heard, so it waits here for the browser. The backlog keeps the next ones in step with it.
import ./rules/backlog { Backlog, Press }
import ./rules/layout { Key, ms_to_ticks, ticks_per_second }
import ./sound
import ./speaker { Speaker }

const longest_wait: Int = ticks_per_second / 2

// This is whether the keys are being held back, which isn't whether the sound is still starting. A
// browser may never start it, so the keys wait only once in a visit, and then go on without it.
type Wait = not_begun | under_way | over

var wait = Wait.not_begun
var backlog = Backlog()

// In milliseconds, by the browser's own stamp.
var last_key_time = 0.0

pub fn add(key: Key, time_stamp: F64) {
  // Starting the sound can freeze a slow page, so the frames may have missed the gap between keys.
  if @wait == :under_way {
    gap = ms_to_ticks(time_stamp - @last_key_time).floor()
    @backlog.hold_since_last_key(gap.to_int_clamped(0, longest_wait))
  }

  @last_key_time = time_stamp
  @backlog.add(key, sound.is_starting())
  if @wait == :not_begun and sound.is_starting() { wait_for_sound() }
}

// This asks the speaker itself, since switching the sound off doesn't cut the wait short.
action wait_for_sound() {
  skip if running

  @wait = :under_way
  began = await Window.next_frame()
  var now = began
  while Speaker.is_starting() and ms_to_ticks(now - began) < F64(longest_wait) {
    now = await Window.next_frame()
  }

  @wait = :over
}

// Lets a frame go by, and returns the presses to make at its start.
pub fn pass_on(ticks: Size) -> List<Press> {
  if @wait != :under_way { return @backlog.advance(ticks) }
  @backlog.hold(ticks)
  []
}

pub fn drop_all() { @backlog = Backlog() }
