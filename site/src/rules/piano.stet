// The whole piano. The page can change it only through the functions here, so these claims are the
// ones that say what a player can rely on.
import ./day { Day }
import ./dice { Dice }
import ./hammers { Hammers, Note, contact_ticks, strike_tick, times_sounded }
import ./hamster { Hamster }
import ./heaps { Stuff }
import ./job { Job }
import ./layout { Key, Point, key_count }
import ./mess { Mess }
import ./tally { Tally }
import ./tune { keys_at, ticks_per_beat }
import ./warnings { Warnings }

part latch
part promises
part tick_specs

pub const all_seeds = 500

// One frame never covers more ticks than a hammer spends against its string. So however slow the
// screen is, a note's hammer is drawn striking in the frame that plays it.
pub const most_ticks_per_frame: Int = contact_ticks
pub type FrameTicks = Int where 0 <= it <= most_ticks_per_frame

const key_down_ticks = 16

pub type Piano {
  pub readonly day: Day,
  pub readonly job: Job,
  pub readonly hammers: Hammers = Hammers(),
  pub readonly mess: Mess = Mess {},
  pub readonly hamster: Hamster = Hamster(),
  pub readonly seeds_in_jar: Size = all_seeds,
  pub readonly tally: Tally = Tally {},
  pub readonly warnings: Warnings = Warnings {},
  tune_tick: Size = 0,
  // The keys that the player has pressed, and whose hammers have yet to strike.
  awaited: List<Key> = [],
  dice: Dice,
}
  // Seeds are never lost, and none comes from nowhere.
  claim @seeds_in_jar + @mess.seed_count() + @hamster.cheeks + @hamster.bowl == all_seeds
  // He never gets through a latched door, or sticks in one.
  claim if @job.is_latched() { not @hamster.is_in_door() }
  claim @job.day == @day

pub fn Piano.new(seed: u16, day: Day = :monday) -> Piano {
  Piano { day, job: Job(day), dice: Dice(seed) }
}

// Drops one tile. Seeds run out, but honey and chalk don't.
pub fn Piano.pour(edit self, stuff: Stuff, from: Point) {
  claim identical(@hamster, old @hamster)

  if stuff == :seed {
    if @seeds_in_jar == 0 { return }
    @seeds_in_jar -= 1
  }

  @mess.pour(stuff, from, edit @dice)
}

// The player presses a key. Its note comes from its hammer, on a later tick.
pub fn Piano.press(edit self, key: Key) {
  claim identical(self, Piano { ..old self, awaited: @awaited })

  @awaited.push(key)
}

// Puts the loose seeds back in the jar, and cleans off the honey and the chalk.
pub fn Piano.sweep(edit self) {
  claim @seeds_in_jar == all_seeds - @hamster.seed_count()
  claim identical(@hamster, old @hamster)

  @seeds_in_jar += @mess.loose_seeds()
  @mess = Mess {}
  @warnings = Warnings {}
  @hammers.wipe_clean()
}

// The pianist stops in astonishment during a run.
pub fn Piano.is_in_run(self) -> Bool { @mess.fliers.any(tile => tile.is_sneezed) }

pub fn Piano.pressed_keys(self) -> List<Key> {
  since_beat = @tune_tick % ticks_per_beat(@day)
  if not (0 < since_beat <= key_down_ticks) { return [] }
  keys_at(@day, @tune_tick - since_beat)
}

// Runs the ticks of one frame, and returns the notes to play.
pub fn Piano.advance(edit self, ticks: FrameTicks) -> List<Note> {
  // It runs every tick and passes on every note, so all that's proved of ticks holds on the page.
  claim same as Piano.tick_by_tick

  // Every note comes from a hammer that's against its string when the frame is drawn.
  claim every note in result { @hammers.row[note.key].is_touching_string() }

  // No note is dropped or doubled.
  claim every key: Key {
    times_sounded(result, key) == @hammers.row[key].strikes_within(ticks)
  }

  var notes = List<Note>()
  for done in 0..ticks {
    // The notes so far are those of the hammers that have struck so far.
    invariant every key: Key {
      times_sounded(notes, key) == @hammers.row[key].strikes_within(done)
    }

    notes.append(@tick())
  }

  notes
}

// What a frame has to do. Only the claim above uses this, so don't merge the two.
fn Piano.tick_by_tick(edit self, ticks: FrameTicks) -> List<Note> {
  var notes = List<Note>()
  for _ in 0..ticks { notes.append(@tick()) }
  notes
}

fn Piano.tick(edit self) -> List<Note> {
  // A hammer sounds once, just as it strikes, and then stays at its string.
  claim every note in result { @hammers.row[note.key].is_striking() }
  claim every key: Key {
    times_sounded(result, key) == @hammers.row[key].strikes_within(1)
  }

  claim every key: Key { @hammers.row[key].follows_on_from(old @hammers.row[key]) }
  claim @keeps_hammers_rising(old self)

  // It flings all that lies on it.
  claim every note in result { @mess.is_bare(note.key) }
  claim @flings_him_unless_heavy(old self, result)

  // She keeps her pace whatever the player presses, and a press is over once it has sounded.
  claim @starts_hammers_of_her_keys(old self)
  claim if not old @is_in_run() { @tune_tick == old @tune_tick + 1 }
  claim @brings_presses_nearer(old self, result)
  claim every key in @awaited { (old @awaited).has(key) and times_sounded(result, key) == 0 }

  // What promises.stet and latch.stet prove of a stretch of play rests on these.
  claim @hamster.is_nearer_freedom_than(old @hamster)
  claim @hamster.is_nearer_empty_than(old @hamster)
  claim @hamster.keeps_respite_of(old @hamster)
  claim @hamster.keeps_awake_from(old @hamster)
  claim @warnings.follow_on_from(old @warnings, @mess)
  spec trips = (old @mess.fliers).filter_map(tile => tile.hammer_it_trips())
  claim @job.follows_sneeze_from(old @job, trips, old @hamster, @hamster)

  before = @hamster
  @play_tune()
  @play_along()
  tripped = @move_tiles()
  notes = @swing_hammers()
  @fling_tiles(notes)
  @move_hamster(notes)
  @job.step(notes, tripped, before, @hamster)
  @warnings.step(@mess)
  notes
}

fn Piano.play_tune(edit self) {
  claim identical(@hamster, old @hamster) and @hammers.keep_swings_of(old @hammers)
  claim every key: Key {
    if @pressed_keys().has(key)
        and not (old self).pressed_keys().has(key)
        and old @hammers.row[key].is_ready() {
      @hammers.row[key].swing == 0
    }
  }

  // She lets go of the keys before she stops.
  if @is_in_run() and @pressed_keys().is_empty() { return }
  keys = keys_at(@day, @tune_tick)
  for key in keys { @hammers.kick(key) }
  @tally.silenced_notes += keys.count(key => @hamster.pins(key))
  @tune_tick += 1
}

// A press shares the strike of a hammer that's rising, and waits for one that's at its string.
fn Piano.play_along(edit self) {
  claim identical(@hamster, old @hamster) and @hammers.keep_swings_of(old @hammers)
  claim every key in @awaited {
    if old @hammers.row[key].is_ready() { @hammers.row[key].swing == 0 }
  }

  claim if @awaited.is_empty() { identical(self, old self) }

  for key in @awaited {
    if @hammers.row[key].is_ready() { @hammers.kick(key) }
  }

  @tally.silenced_notes += @awaited.count(key => @hamster.pins(key))
}

fn Piano.move_tiles(edit self) -> List<Key> {
  claim identical(@hamster, old @hamster) and @hammers.keep_swings_of(old @hammers)
  claim result == (old @mess.fliers).filter_map(tile => tile.hammer_it_trips())

  @mess.clock += 1
  tripped = @mess.fly(edit @hammers)
  @mess.settle(edit @hammers, edit @dice)
  tripped
}

fn Piano.swing_hammers(edit self) -> List<Note> {
  claim every note in result { not @hamster.pins(note.key) }
  claim every key: Key {
    if old @hammers.row[key].swing < strike_tick and not @hamster.pins(key) {
      @hammers.row[key].swing == old @hammers.row[key].swing + 1
    }
  }

  claim every key in old @awaited {
    @hamster.pins(key) or result.any(note => note.key == key) or @awaited.has(key)
  }

  claim identical(@hamster, old @hamster)

  for key in 0..key_count { @hammers.pin(key, @hamster.pins(key)) }
  glue = @hammers.glue
  notes = @hammers.step()
  @tally.hear(notes, glue, @awaited)
  @awaited.retain(key => not (@hammers.row[key].is_pinned or @hammers.row[key].is_striking()))
  notes
}

fn Piano.fling_tiles(edit self, notes: [Note]) {
  claim every note in notes { @mess.is_bare(note.key) }
  claim identical(@hamster, old @hamster) and identical(@hammers, old @hammers)

  for note in notes { @mess.fling(note.key, edit @dice) }
}

fn Piano.move_hamster(edit self, notes: [Note]) {
  claim identical(@hammers, old @hammers) and @mess.heaps.are_no_higher_than(old @mess.heaps)
  claim every note in notes {
    if (old @hamster).sits_on(note.key) { @hamster.posture is :flung(_) }
  }

  claim @hamster.is_nearer_empty_than(old @hamster)
  claim @hamster.keeps_respite_of(old @hamster)
  claim @hamster.keeps_awake_from(old @hamster)
  claim @hamster.is_nearer_freedom_than(old @hamster)

  if notes.any(note => @hamster.sits_on(note.key)) {
    @hamster.fling(@mess, edit @dice)
    @tally.flings += 1
  }

  sneezed = @hamster.sniff(edit @mess, edit @dice) else 0
  @hamster.step(edit @mess, @hammers, @job.is_latched())
  @tally.watch(sneezed, @hamster.is_home())
}
