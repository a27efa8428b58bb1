import random
import test_tabs { BrowserTab, css, open_blank_tab, role, wait }
import ./helpers {
  chosen_jar, color_at, is_key_down, is_pressed, job_of, ledger, on_keys, open_piano, pour, top_e,
  touch,
}

with test_tabs

fn open_on_phone() -> BrowserTab {
  tab = open_blank_tab()
  tab.add_touch_screen()
  tab.resize(667, 375)
  tab.visit("/")
  tab.set_frame_rate(20)
  tab
}

fn tap(tab: BrowserTab, target: Str, finger: Int) {
  tab.finger_down(target, 15.0, 15.0, finger: finger)
  wait(50ms)
  tab.finger_up(finger: finger)
  wait(50ms)
}

// This looks for its stream, just below where the finger is.
fn is_pouring_honey(tab: BrowserTab, x: F64) -> Bool {
  List
    .filled_by(24, at => color_at(tab, x, 27.0 - 0.5 * F64(at)))
    .any(color => color.r > 220 and color.b < 110)
}

test "while one finger pours, another can choose a jar, sweep and pause, but can't drop the game" {
  set_time_limit(2m)
  tab = open_on_phone()
  touch(tab, 1, 72.5, 30.0)
  wait(500ms)
  tap(tab, "Honey", 2)
  left = ledger(tab).jar
  wait(1s)
  expect chosen_jar(tab) == "Honey" and ledger(tab).jar == left and left < 500

  tap(tab, "Sweep up", 2)
  expect ledger(tab).jar == 500
  wait(500ms)
  expect is_pouring_honey(tab, 72.5) and not is_pouring_honey(tab, 82.5)

  tap(tab, "Pause", 2)
  for target in ["Start over", css(".week [aria-label^=Tuesday]")] { tap(tab, target, 2) }
  wait(1s)
  tab.finger_up(finger: 1)
  wait(500ms)
  expect is_pressed(tab, "Pause") and job_of(tab).starts_with("Monday")
}

test "while one finger holds a key, another's tap works, unless it slides off the button" {
  set_time_limit(2m)
  tab = open_on_phone()
  touch(tab, 1, top_e, on_keys)
  tap(tab, "Chalk", 2)
  expect chosen_jar(tab) == "Chalk" and is_key_down(tab, 23)

  tab.finger_down("Honey", 15.0, 15.0, finger: 2)
  tab.finger_move(css(".job"), 15.0, 10.0, finger: 2)
  tab.finger_up(finger: 2)
  tab.finger_up(finger: 1)
  expect chosen_jar(tab) == "Chalk"

  for is_paused in [true, false] {
    tap(tab, "Pause", 1)
    expect is_pressed(tab, "Pause") == is_paused
  }
}

test "holding down P pauses just once" {
  tab = open_piano()
  tab.key_down("p")
  tab.key_repeat("p")
  tab.key_up("p")
  expect tab.texts(role(:status)) == ["Assembly is paused."]
}

test "a button that has shrunk to its icon says what it is when it's pointed at" {
  tab = open_piano()
  tab.resize(900, 600)
  tab.hover("Pause")
  wait(500ms)
  expect tab.has_text(role(:tooltip), "Pause")
}

type Gesture = tap | slide_off | slide_off_and_back | click | enter
type Rest = nowhere | strings | key | advice

// Returns whether it should have worked.
fn Gesture.make(self, tab: BrowserTab, button: Str) -> Bool {
  match self {
    :tap => tap(tab, button, 2)
    :click => tab.click(button)
    :enter => tab.press_in(button, "enter")
    :slide_off | :slide_off_and_back => {
      tab.finger_down(button, 15.0, 15.0, finger: 2)
      tab.finger_move(button, 15.0, -60.0, finger: 2)
      if self == :slide_off_and_back { tab.finger_move(button, 15.0, 15.0, finger: 2) }
      tab.finger_up(finger: 2)
      return false
    }
  }

  true
}

test "any way of pressing a button works just once, wherever another finger is" {
  set_time_limit(5m)
  tab = open_on_phone()
  buttons = ["Seeds", "Honey", "Chalk", "Sweep up", "Pause", "Sound"]
  var dice = random.new(1)
  for turn in 0..48 {
    // This leaves a seed to sweep up, the game unpaused, and a different jar chosen.
    pour(tab, "Seeds", 102.5, 0s)
    button = buttons[turn / 4 % 6]
    tab.press(if button == "Honey" { "3" } else { "2" })
    rest = Rest.all[turn % 4]
    match rest {
      :nowhere => {}
      :strings => touch(tab, 1, 102.5, 30.0)
      :key => touch(tab, 1, top_e, on_keys)
      :advice => tab.finger_down(css(".job"), 15.0, 10.0)
    }

    gesture = if turn < 24 { Gesture.tap } else { Gesture.all[dice.below(5)] }
    (jar, has_sound) = (chosen_jar(tab), is_pressed(tab, "Sound"))
    works = gesture.make(tab, button)
    if rest != :nowhere { tab.finger_up(finger: 1) }

    expect is_pressed(tab, "Pause") == (works and button == "Pause")
    expect is_pressed(tab, "Sound") == (has_sound != (works and button == "Sound"))
    expect (ledger(tab).jar == 500) == (works and button == "Sweep up")
    expect chosen_jar(tab) == (if works and buttons[..3].has(button) { button } else { jar })
  }
}
