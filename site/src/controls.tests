import test_tabs { BrowserTab, css, open_blank_tab, wait }
import ./helpers { color_at, is_key_down, job_of, ledger, pour, touch }

with test_tabs

fn open_on_phone() -> BrowserTab {
  tab = open_blank_tab()
  tab.add_touch_screen()
  tab.resize(667, 375)
  tab.visit("/")
  tab.set_frame_rate(20)
  tab
}

fn tap(tab: BrowserTab, target: Str, finger: Int) {
  tab.finger_down(target, 15.0, 15.0, finger: finger)
  wait(50ms)
  tab.finger_up(finger: finger)
  wait(50ms)
}

fn chosen_jar(tab: BrowserTab) -> Text { tab.name_of(css("[role=group] [aria-pressed=true]")) }

fn is_pressed(tab: BrowserTab, button: Str) -> Bool {
  tab.attribute(button, "aria-pressed") == "true"
}

// This looks for its stream, just below where the finger is.
fn is_pouring_honey(tab: BrowserTab, x: F64) -> Bool {
  List
    .filled_by(24, at => color_at(tab, x, 27.0 - 0.5 * F64(at)))
    .any(color => color.r > 220 and color.b < 110)
}

test "while one finger pours, another can choose a jar, sweep and pause, but can't drop the game" {
  set_time_limit(2m)
  tab = open_on_phone()
  touch(tab, 1, 72.5, 30.0)
  wait(500ms)
  tap(tab, "Honey", 2)
  left = ledger(tab).jar
  wait(1s)
  expect chosen_jar(tab) == "Honey" and ledger(tab).jar == left and left < 500

  tap(tab, "Sweep up", 2)
  expect ledger(tab).jar == 500
  wait(500ms)
  expect is_pouring_honey(tab, 72.5) and not is_pouring_honey(tab, 82.5)

  tap(tab, "Pause", 2)
  for target in ["Start over", css(".week [aria-label^=Tuesday]")] { tap(tab, target, 2) }
  wait(1s)
  tab.finger_up(finger: 1)
  wait(500ms)
  expect is_pressed(tab, "Pause") and job_of(tab).starts_with("Monday")
}

test "while one finger holds a key, another's tap works, unless it slides off the button" {
  set_time_limit(2m)
  tab = open_on_phone()
  touch(tab, 1, 132.5, -21.0)
  tap(tab, "Chalk", 2)
  expect chosen_jar(tab) == "Chalk" and is_key_down(tab, 23)

  tab.finger_down("Honey", 15.0, 15.0, finger: 2)
  tab.finger_move(css(".job"), 15.0, 10.0, finger: 2)
  tab.finger_up(finger: 2)
  tab.finger_up(finger: 1)
  expect chosen_jar(tab) == "Chalk"

  for is_paused in [true, false] {
    tap(tab, "Pause", 1)
    expect is_pressed(tab, "Pause") == is_paused
  }
}
