// The hammers, the honey between them and the chalk on their strings. A hammer that reaches its
// string is the only thing that makes a Note.
import ./layout { Column, Key, key_count, key_under }

// A swing is timed from the kick. The hammer rises, stays against its string, and falls back.
pub const strike_tick = 4
pub const contact_ticks = 4
const fall_ticks = 10
const swing_ticks: Int = strike_tick + contact_ticks + fall_ticks

// How far the ends of the strings are above the resting hammers.
pub const string_height = 5.0

// Glue and dust are both counted in the strikes that it takes to wear them off.
pub const most_glue = 24
const glue_per_tile = 6
pub const most_dust = 12

type Swing = Int where 0 <= it <= swing_ticks
pub type Glue = Int where 0 <= it <= most_glue
pub type Dust = Int where 0 <= it <= most_dust

// Gap n is between hammers n and n + 1.
pub type Gap = Int where 0 <= it < key_count - 1

// Other files can read a Note, but they can't make one.
pub type Note { pub readonly key: Key, pub readonly dust: Dust }

// From 1 for a clean string, down to nearly 0 for one that's caked in chalk.
pub fn Note.clearness(self) -> F64 { 0.8.pow(F64(@dust)) }

// A few specks only dull a string.
pub fn Note.is_muffled(self) -> Bool { @dust >= most_dust / 2 }

pub spec fn times_sounded(notes: [Note], key: Key) -> Int { notes.count(note => note.key == key) }

pub data Hammer { swing: Swing = swing_ticks, dust: Dust = 0, is_pinned: Bool = false }

pub fn Hammer.is_touching_string(self) -> Bool {
  strike_tick <= @swing < strike_tick + contact_ticks
}

pub fn Hammer.is_striking(self) -> Bool { @swing == strike_tick and not @is_pinned }

// How often it has struck in the last few ticks, going by how long it has been at its string.
pub spec fn Hammer.strikes_within(self, ticks: Int) -> Int {
  if strike_tick <= @swing < strike_tick + ticks { 1 } else { 0 }
}

// Over one tick, nothing pulls a hammer off its string early, or puts it there without a strike.
pub spec fn Hammer.follows_on_from(self, before: Hammer) -> Bool {
  if before.is_touching_string() or (@is_touching_string() and @swing != strike_tick) {
    @swing == before.swing + 1
  }
}

// A hammer can be kicked again as soon as it has left its string.
pub fn Hammer.is_ready(self) -> Bool { @swing >= strike_tick + contact_ticks }

// How long it needs to strike next, if it's kicked as soon as it's ready.
pub spec fn Hammer.ticks_to_strike(self) -> Int {
  if @swing < strike_tick { return strike_tick - @swing }
  strike_tick + max(strike_tick + contact_ticks - @swing, 0)
}

// How far the hammer is above its rest.
pub fn Hammer.lift(self) -> F64 {
  claim if @is_touching_string() { result == string_height }

  if @is_touching_string() { return string_height }
  if @swing < strike_tick { return string_height * F64(@swing) / F64(strike_tick) }
  string_height * F64(swing_ticks - @swing) / F64(fall_ticks + 1)
}

// Returns true if the hammer has just reached its string.
fn Hammer.step(edit self) -> Bool {
  is_blocked = @is_pinned and @swing < strike_tick
  @swing = if is_blocked { swing_ticks } else { min(@swing + 1, swing_ticks) }
  @swing == strike_tick
}

pub type Hammers {
  pub readonly row: [Hammer; key_count] = [Hammer {}; key_count],
  pub readonly glue: [Glue; key_count - 1] = [0; key_count - 1],
}

pub fn Hammers.new() -> Hammers { Hammers {} }

pub fn Hammers.lift_at(self, column: Column) -> F64 {
  if key_under(column) is some(key) { @row[key].lift() } else { 0.0 }
}

// Whether there's honey in every gap between two hammers. Each is joined to itself.
pub fn Hammers.are_joined(self, one: Key, other: Key) -> Bool {
  @glue[min(one, other)..max(one, other)].all(glue => glue > 0)
}

// No hammer has been moved that's rising or against its string, and none has been put there.
pub spec fn Hammers.keep_swings_of(self, before: Hammers) -> Bool {
  every key: Key {
    if before.row[key].swing < strike_tick + contact_ticks or @row[key].is_touching_string() {
      @row[key].swing == before.row[key].swing
    }
  }
}

// Starts a hammer swinging, along with all those that are glued to it.
pub fn Hammers.kick(edit self, key: Key) {
  claim every other: Key {
    if old @are_joined(key, other) and old @row[other].is_ready() {
      @row[other] == Hammer { ..old @row[other], swing: 0 }
    } else {
      @row[other] == old @row[other]
    }
  }

  for other in 0..key_count {
    if @are_joined(key, other) and @row[other].is_ready() { @row[other].swing = 0 }
  }
}

// Moves every hammer on by a tick, and returns the notes of those that strike.
pub fn Hammers.step(edit self) -> List<Note> {
  claim every note in result { @row[note.key].is_striking() }
  claim every key: Key { times_sounded(result, key) == @row[key].strikes_within(1) }
  claim every key: Key { @row[key].follows_on_from(old @row[key]) }
  claim every key: Key {
    if old @row[key].swing < strike_tick and not old @row[key].is_pinned {
      @row[key].swing == old @row[key].swing + 1
    }
  }

  var notes = List<Note>()
  for key in 0..key_count {
    invariant every note in notes { note.key < key and @row[note.key].is_striking() }

    if not @row[key].step() { continue }
    notes.push(Note { key, dust: @row[key].dust })
    @row[key].dust = max(@row[key].dust - 1, 0)
    if Gap.of(key) is some(gap) { @glue[gap] = max(@glue[gap] - 1, 0) }
  }

  notes
}

// A pinned hammer is held down, and can't reach its string.
pub fn Hammers.pin(edit self, key: Key, is_pinned: Bool) { @row[key].is_pinned = is_pinned }

// A string is at least as dusty as the heap of chalk that lies under it.
pub fn Hammers.dust_string(edit self, key: Key, chalk_tiles: Size) {
  @row[key].dust = max(@row[key].dust, min(chalk_tiles, most_dust))
}

// Lets a tile of honey into a gap. Returns false if there's no room for it.
pub fn Hammers.soak_up_honey(edit self, gap: Gap) -> Bool {
  if @glue[gap] + glue_per_tile > most_glue { return false }
  @glue[gap] += glue_per_tile
  true
}

pub fn Hammers.wipe_clean(edit self) {
  @glue.fill(0)
  for edit hammer in @row { hammer.dust = 0 }
}
