// The piano that's being played, and all the ways in which the page changes it.
import ./fingers
import ./jar { Grip }
import ./rules/backlog { Backlog }
import ./rules/day { Day }
import ./rules/hammers { Note }
import ./rules/heaps { Stuff }
import ./rules/layout { Key, ticks_per_second }
import ./rules/piano { Piano, most_ticks_per_frame }
import ./saved_chart
import ./sound

// A note whose string is still shaking.
pub data Echo { note: Note, age: Int = 0 }

pub const echo_ticks = 70

pub var piano = new_piano(saved_chart.best.opening_day())
pub var echoes: List<Echo> = []
pub var clock = 0
pub var is_paused = false
var has_read_report = false
var backlog = Backlog()
var last_key_time = 0.0

// The report waits for him to reach his wheel, and for any run to finish.
pub live shows_report =
  not @has_read_report and @piano.hamster.posture is :home(ticks) and ticks >= 3 * ticks_per_second

// The part of a tick that the last frame left over.
var spare_ticks = 0.0

fn new_piano(day: Day) -> Piano { Piano(u16(Random.below(65_536)), day: day) }

fn ticks_in(milliseconds: F64) -> F64 { milliseconds * F64(ticks_per_second) / 1000.0 }

// After a long gap, as when the tab has been hidden, the piano goes on from where it was.
pub fn run_frame(milliseconds: F64) {
  // A frame plays only its own notes, and the hammers don't move on before they're drawn.
  claim before sound.play(note) { last Piano.advance returned notes and notes.has(note) }
  claim Piano.advance.calls.size <= 1

  // It presses only the keys that the backlog passes on, and asks for those just once.
  claim before Piano.press(_, key) {
    last Backlog.advance returned presses and presses.any(press => press.key == key)
  }

  claim Backlog.advance.calls.size <= 1

  // The report covers the hammers, so none may strike while it's open.
  if @shows_report {
    fingers.lift_all()
    return jar.put_down()
  }

  if @is_paused { return }

  due = @spare_ticks + ticks_in(milliseconds)
  @spare_ticks = due - due.floor()
  ticks = due.floor().to_int_clamped(0, most_ticks_per_frame)
  for _ in 0..ticks {
    @clock += 1
    if jar.grip is not none and @clock % ticks_per_tile(jar.stuff) == 0 { pour_tile() }
  }

  if wait_for_sound.running {
    @backlog.hold(ticks)
  } else {
    for press in @backlog.advance(ticks) { @piano.press(press.key) }
  }

  notes = @piano.advance(ticks)
  for edit echo in @echoes { echo.age += ticks }
  @echoes.retain(echo => echo.age < echo_ticks)
  for note in notes {
    if not @shows_report { sound.play(note) }
    @echoes.push(Echo { note })
  }
}

table ticks_per_tile(stuff: Stuff) -> Int {
  :seed or :honey => 3
  :chalk          => 2
}

fn pour_tile() { @piano.pour(jar.stuff, jar.spout) }

// One tile falls at once, so that even the quickest tap pours something.
pub fn start_pouring(grip: Grip) {
  if jar.grip is not none { return }
  @is_paused = false
  sound.start_unless_off()
  jar.tip(grip)
  pour_tile()
}

pub fn play_key(key: Key, time_stamp: F64) {
  @is_paused = false
  sound.start_unless_off()

  // Starting the sound can freeze a slow page, so the frames may have missed the gap between keys.
  if wait_for_sound.running {
    gap = ticks_in(time_stamp - @last_key_time).floor()
    @backlog.hold_since_last_key(gap.to_int_clamped(0, ticks_per_second / 2))
  }

  @last_key_time = time_stamp
  @backlog.add(key, sound.is_starting())
  wait_for_sound()
}

// The key that starts the sound would otherwise strike too soon to be heard.
action wait_for_sound() {
  skip if running

  await sound.wait_for_start()
}

pub fn sweep() { @piano.sweep() }

pub fn toggle_pause() { @is_paused = not @is_paused }

pub fn close_report() { @has_read_report = true }

pub fn start_over() { start(@piano.day) }

pub fn start(day: Day) {
  @piano = new_piano(day)
  @echoes = []
  @backlog = Backlog()
  @is_paused = false
  @has_read_report = false
}
