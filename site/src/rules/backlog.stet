// A line of keys that the player has played. If the first is held back, those after it are made as
// late, so that they keep their spacing. ../waiting_keys.stet says when to hold them.
import ./layout { Key, ticks_per_second }

// Both times are on the backlog's clock, which counts ticks of play.
pub data Press { key: Key, played_at: Int, due: Int }

pub type Backlog {
  pub readonly presses: List<Press> = [],
  clock: Size = 0,
  ticks_since_key: Size = 0,
  // How late the last key is, or was.
  lag: Size = 0,
}
  claim @ticks_since_key <= @clock

pub fn Backlog.new() -> Backlog { Backlog {} }

pub spec fn Backlog.last_due(self) -> Int { @clock - @ticks_since_key + @lag }

// The lag mustn't last, but dropping it all at once could run two keys together. So a rest of a
// second may be cut by half, and once the sound has started, any other gap by an eighth.
pub fn Backlog.add(edit self, key: Key, is_sound_starting: Bool) {
  // It goes at the back, and is due as long after the last key as it was played, less any cut.
  spec played_gap = old @ticks_since_key
  spec uncut = (old @last_due()) + played_gap
  claim @presses == old @presses + [Press { key, played_at: @clock, due: @last_due() }]
  claim uncut - played_gap / 2 <= @last_due() <= uncut
  claim if played_gap < 60 { @last_due() >= uncut - played_gap / 8 }
  claim if played_gap < 60 and is_sound_starting { @last_due() == uncut }

  // A second's rest makes up for half a second's wait, and with no lag a key is due at once.
  claim if old @lag == 0 or (old @lag <= 30 and played_gap >= 60) { @last_due() == @clock }

  gap = replace(edit @ticks_since_key, 0)
  cut = if gap >= ticks_per_second { gap / 2 } else if is_sound_starting { 0 } else { gap / 8 }
  @lag = max(@lag - cut, 0)
  @presses.push(Press { key, played_at: @clock, due: @clock + @lag })
}

// Lets a frame go by in which every key has to wait.
pub fn Backlog.hold(edit self, ticks: Size) {
  claim @presses == (old @presses).map(press => Press { ..press, due: press.due + ticks })
  claim @last_due() == old @last_due() + ticks

  for edit press in @presses { press.due += ticks }
  @lag += ticks
  @run_clock(ticks)
}

// Holds the keys for whatever part of this gap the frames have missed.
pub fn Backlog.hold_since_last_key(edit self, gap: Size) { @hold(max(gap - @ticks_since_key, 0)) }

// Returns the presses to make at the start of a frame. However slow that is, they were all played
// at the same moment.
pub fn Backlog.advance(edit self, ticks: Size) -> List<Press> {
  // No key is lost, doubled or overtaken, and none that's due at the front is kept back.
  claim result + @presses == old @presses
  claim result.is_empty()
    == (ticks == 0 or not ((old @presses).first() is some(first) and first.due <= old @clock))

  // Waiting never makes a chord, or breaks one up.
  claim every press in result { press.played_at == result[0].played_at }
  claim if result.first() is some(first) and @presses.first() is some(next) {
    next.played_at != first.played_at
  }

  // Only holding the keys makes them later.
  claim @last_due() == old @last_due()

  now = @clock
  @run_clock(ticks)
  first = @presses.first() else return []
  if ticks == 0 or first.due > now { return [] }

  count = @presses.find_where(press => press.played_at != first.played_at) else @presses.size
  ready: List<Press> = @presses[..count]
  @presses.remove_range(0, count)
  ready
}

fn Backlog.run_clock(edit self, ticks: Size) {
  @clock += ticks
  @ticks_since_key += ticks
}
