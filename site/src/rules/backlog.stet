// The keys that the player has played, on their way to the piano. If the first has to wait for the
// sound, those after it are made as late, so that they keep their spacing.
import ./layout { Key, ticks_per_second }

// Both times are on the backlog's clock, which counts ticks of play.
pub data Press { key: Key, played_at: Int, due: Int }

pub type Backlog {
  pub readonly presses: List<Press> = [],
  clock: Size = 0,
  last_played: Size = 0,
  // How late the last key is, or was.
  lag: Size = 0,
}

pub fn Backlog.new() -> Backlog { Backlog {} }

// The lag mustn't last, but dropping it all at once could run two keys together. So a rest of a
// second may be cut by half, and once the sound has started, any other gap by an eighth.
pub fn Backlog.add(edit self, key: Key, is_sound_starting: Bool) {
  gap = @clock - @last_played
  cut = if gap >= ticks_per_second { gap / 2 } else if is_sound_starting { 0 } else { gap / 8 }
  @lag = max(@lag - cut, 0)
  @last_played = @clock
  @presses.push(Press { key, played_at: @clock, due: @clock + @lag })
}

// Lets a frame go by in which every key has to wait.
pub fn Backlog.hold(edit self, ticks: Size) {
  for edit press in @presses { press.due += ticks }
  @lag += ticks
  @clock += ticks
}

// Holds the keys for whatever part of this gap the frames have missed.
pub fn Backlog.hold_since_last_key(edit self, gap: Size) {
  @hold(max(@last_played + gap - @clock, 0))
}

// Returns the presses to make at the start of a frame. However slow that is, they were all played
// at the same moment.
pub fn Backlog.advance(edit self, ticks: Size) -> List<Press> {
  now = @clock
  @clock += ticks
  first = @presses.first() else return []
  if ticks == 0 or first.due > now { return [] }

  count = @presses.find_where(press => press.played_at != first.played_at) else @presses.size
  ready: List<Press> = @presses[..count]
  @presses.remove_range(0, count)
  ready
}
