// The piano that's being played, and all the ways in which the page changes it.
import ./echoes
import ./fingers
import ./jar
import ./rules/backlog { Backlog }
import ./rules/day { Day }
import ./rules/hand { Finger }
import ./rules/heaps { Stuff }
import ./rules/layout { Key, Point, ms_to_ticks, ticks_per_second }
import ./rules/piano { FrameTicks, Piano, most_ticks_per_frame }
import ./saved_chart
import ./sound
import ./waiting_keys

pub var piano = new_piano(saved_chart.best.opening_day())
pub var clock = 0
pub var is_paused = false
var has_read_report = false

// The report waits for him to reach his wheel, and for any run to finish.
pub live shows_report =
  not @has_read_report and @piano.hamster.posture is :home(ticks) and ticks >= 3 * ticks_per_second

// The part of a tick that the last frame left over.
var spare_ticks = 0.0

fn new_piano(day: Day) -> Piano { Piano(u16(Random.below(65_536)), day: day) }

pub fn run_frame(milliseconds: F64) {
  // A frame plays only its own notes, and the hammers don't move on before they're drawn.
  claim before sound.play(note) { last Piano.advance returned notes and notes.has(note) }
  claim Piano.advance.calls.size <= 1

  // It presses only the keys that the backlog passes on, and asks for those just once.
  claim before Piano.press(_, key) {
    last Backlog.advance returned presses and presses.any(press => press.key == key)
  }

  claim Backlog.advance.calls.size <= 1

  // The report covers the hammers, so none may strike while it's open.
  if @shows_report { return fingers.let_go_of_jar_and_keys() }
  if @is_paused { return }

  ticks = take_ticks(milliseconds)
  run_clock_and_pour(ticks)
  for press in waiting_keys.pass_on(ticks) { @piano.press(press.key) }
  notes = @piano.advance(ticks)
  echoes.advance(ticks, notes)
  for note in notes {
    if not @shows_report { sound.play(note) }
  }
}

// After a long gap, as when the tab has been hidden, the piano goes on from where it was.
fn take_ticks(milliseconds: F64) -> FrameTicks {
  due = @spare_ticks + ms_to_ticks(milliseconds)
  @spare_ticks = due - due.floor()
  due.floor().to_int_clamped(0, most_ticks_per_frame)
}

fn run_clock_and_pour(ticks: FrameTicks) {
  for _ in 0..ticks {
    @clock += 1
    if fingers.pouring is not none and @clock % ticks_per_tile(jar.stuff) == 0 { pour_tile() }
  }
}

table ticks_per_tile(stuff: Stuff) -> Int {
  :seed or :honey => 3
  :chalk          => 2
}

fn pour_tile() { @piano.pour(jar.stuff, jar.spout) }

// One tile falls at once, so that even the quickest tap pours something.
pub fn start_pouring(finger: Finger) {
  if fingers.pouring is not none { return }
  @is_paused = false
  sound.start_unless_off()
  fingers.tip_jar(finger)
  pour_tile()
}

pub fn press_key(finger: Finger, key: Key, time_stamp: F64) {
  fingers.hold_key(finger, key)
  play_key(key, time_stamp)
}

pub fn slide_finger(finger: Finger, place: Point, time_stamp: F64) {
  for key in fingers.slide(finger, place) { play_key(key, time_stamp) }
}

fn play_key(key: Key, time_stamp: F64) {
  @is_paused = false
  sound.start_unless_off()
  waiting_keys.add(key, time_stamp)
}

pub fn sweep() { @piano.sweep() }

pub fn toggle_pause() { @is_paused = not @is_paused }

pub fn close_report() { @has_read_report = true }

pub fn start_over() { start(@piano.day) }

pub fn start(day: Day) {
  @piano = new_piano(day)
  @is_paused = false
  @has_read_report = false
  echoes.clear()
  waiting_keys.drop_all()
}
