// Tuesday's tune leaves the top three keys alone, so all that's heard of them is the player's.
import test_tabs { BrowserTab, becomes_true, css, role, wait }
import ./helpers {
  Silence, choose_day, color_at, is_key_down, is_pouring, is_pressed, keys_heard, ledger, lure_home,
  on_keys, open_piano, point_at, resting_heads, shows_tipped_jar, slide_finger, striking_keys,
  top_keys_heard, touch, x_of,
}
import ./speaker { Speaker }

with test_tabs, Speaker = Silence {}

const top_c = x_of(21)
const top_d = x_of(22)
const top_e = x_of(23)

fn open_tuesday() -> BrowserTab {
  tab = open_piano()
  choose_day(tab, "Tuesday")
  tab
}

// This waits for the next frame to be drawn.
fn keys_down(tab: BrowserTab) -> List<Int> {
  wait(50ms)
  [21, 22, 23].filter(key => is_key_down(tab, key))
}

fn press_at(tab: BrowserTab, x: F64, y: F64) {
  point_at(tab, x, y)
  tab.pointer_down()
}

test "a held key starts the sound, plays one note at once, and stays down until it's let go" {
  set_time_limit(2m)
  tab = open_tuesday()
  tab.click("Seeds")
  press_at(tab, top_e, on_keys)
  expect is_pressed(tab, "Sound")
  wait(200ms)
  expect top_keys_heard() == [23]
  for _ in 0..36 { expect keys_down(tab) == [23] }
  tab.pointer_up()
  expect keys_down(tab).is_empty() and top_keys_heard() == [23] and ledger(tab).jar == 500
  expect keys_heard().filter(key => key < 21) == [4, 18, 6, 8, 18, 4, 18, 6, 8, 15, 0, 16]

  // The hint is only for keyboard players.
  expect tab.has_text(role(:status), "Spread honey")
}

test "the player's note comes from a hammer that's drawn striking" {
  set_time_limit(2m)
  heads = resting_heads()
  tab = open_tuesday()
  wait(200ms)
  press_at(tab, top_e, on_keys)
  wait(50ms)
  expect top_keys_heard().is_empty() and striking_keys(tab, heads).is_empty()
  wait(50ms)
  expect top_keys_heard() == [23] and striking_keys(tab, heads) == [23]
}

test "a slide plays each key once, and pours nothing when it goes up among the strings" {
  set_time_limit(2m)
  tab = open_tuesday()
  press_at(tab, top_c, on_keys)
  for at, x in [top_c, top_d, top_e] {
    point_at(tab, x, on_keys)
    expect keys_down(tab) == [21 + at]
    point_at(tab, x + 1.0, on_keys)
    wait(450ms)
  }

  point_at(tab, 100.0, 20.0)
  expect keys_down(tab).is_empty()
  wait(500ms)
  tab.pointer_up()
  point_at(tab, top_c, on_keys)
  wait(300ms)
  expect top_keys_heard() == [21, 22, 23] and ledger(tab).jar == 500 and keys_down(tab).is_empty()
}

test "each half of a black key plays the white key beneath it" {
  tab = open_tuesday()
  wait(50ms)
  for x in [124.3, 125.7] {
    expect color_at(tab, x, -16.5).r < 80
    press_at(tab, x, -16.5)
    tab.pointer_up()
    wait(1s)
  }

  expect top_keys_heard() == [21, 22] and ledger(tab).jar == 500
}

test "a pour that slides onto a key goes on, and the key stays up" {
  tab = open_tuesday()
  press_at(tab, top_d, 20.0)
  point_at(tab, top_d, on_keys)
  expect is_pouring(tab) and keys_down(tab).is_empty() and top_keys_heard().is_empty()
}

test "a press on the wood at either side of the keys pours, even if it slides onto them" {
  tab = open_tuesday()
  press_at(tab, each(14.5, 135.5), on_keys)
  expect ledger(tab).jar == 499
  point_at(tab, top_e, on_keys)
  expect is_pouring(tab) and keys_down(tab).is_empty() and top_keys_heard().is_empty()
}

test "two fingers play while a third pours, whichever came first" {
  set_time_limit(2m)
  tab = open_tuesday()
  pours_first = each(true, false)
  if pours_first { touch(tab, 1, 72.5, 30.0) }
  touch(tab, 2, top_c, on_keys)
  touch(tab, 3, top_e, on_keys)
  if not pours_first { touch(tab, 1, 72.5, 30.0) }
  expect is_pouring(tab) and top_keys_heard() == [21, 23] and keys_down(tab) == [21, 23]
  expect shows_tipped_jar(tab, 72.5, 30.0)
  tab.finger_up(finger: 2)
  expect is_pouring(tab) and keys_down(tab) == [23]
  slide_finger(tab, 3, top_d, on_keys)
  expect is_pouring(tab) and keys_down(tab) == [22] and shows_tipped_jar(tab, 72.5, 30.0)
  tab.finger_up(finger: 1)
  expect not is_pouring(tab) and keys_down(tab) == [22] and not shows_tipped_jar(tab, 72.5, 30.0)
  tab.cancel_touch()
  expect keys_down(tab).is_empty() and top_keys_heard() == [21, 23, 22]
}

test "a key leaves the sound off if it was switched off, and comes up if the tab is left" {
  tab = open_tuesday()
  for _ in 0..2 { tab.click("Sound") }
  press_at(tab, top_e, on_keys)
  wait(300ms)
  expect keys_down(tab) == [23]
  tab.hide()
  wait(1s)
  tab.show()
  expect keys_down(tab).is_empty() and keys_heard().is_empty()
  expect not is_pressed(tab, "Sound")
}

test "a key comes up when it's let go outside the piano, or in a pause" {
  tab = open_tuesday()
  press_at(tab, top_e, on_keys)
  expect keys_down(tab) == [23]
  if each(true, false) { point_at(tab, 170.0, -30.0) } else { tab.press("p") }
  tab.pointer_up()
  expect keys_down(tab).is_empty()
  point_at(tab, top_d, on_keys)
  expect keys_down(tab).is_empty()
}

test "a key ends a pause" {
  tab = open_tuesday()
  tab.click("Pause")
  press_at(tab, top_e, on_keys)
  wait(200ms)
  expect top_keys_heard() == [23] and not is_pressed(tab, "Pause")
}

test "a right click plays nothing" {
  tab = open_tuesday()
  point_at(tab, top_e, on_keys)
  tab.right_click(css("canvas"))
  wait(200ms)
  expect top_keys_heard().is_empty() and keys_down(tab).is_empty()
}

test "a key that's held as the report opens comes up" {
  set_time_limit(5m)
  tab = open_piano()
  lure_home(tab)
  press_at(tab, top_e, on_keys)
  expect keys_down(tab).has(23)
  expect becomes_true(4s, () => tab.is_visible("Monday's report"))
  expect not keys_down(tab).has(23)
}

test "Enter holds the key nearest the jar, but only while the piano has the focus" {
  set_time_limit(2m)
  tab = open_tuesday()
  while not tab.is_focused(css("canvas")) { tab.press("shift+tab") }
  for _ in 0..45 { tab.press("right") }
  tab.key_down("enter")
  for _ in 0..10 {
    wait(150ms)
    tab.key_repeat("enter")
    expect keys_down(tab) == [23] and top_keys_heard() == [23]
  }

  tab.key_up("enter")
  expect keys_down(tab).is_empty() and ledger(tab).jar == 500
  expect tab.has_text(role(:status), "Enter plays")
  tab.press("space")
  expect ledger(tab).jar == 499
  tab.press_in("Sweep up", "enter")
  wait(300ms)
  expect ledger(tab).jar == 500 and top_keys_heard() == [23]
}

test "Enter's key stays put as the jar moves and pours, and comes up when the focus goes" {
  tab = open_tuesday()
  point_at(tab, top_c, 30.0)
  tab.focus(css("canvas"))
  tab.key_down("enter")
  for _ in 0..2 { tab.press("right") }
  tab.key_repeat("enter")
  tab.key_down("space")
  expect is_pouring(tab) and keys_down(tab) == [21] and top_keys_heard() == [21]
  tab.press("tab")
  expect keys_down(tab).is_empty()
}

test "the hint for keyboard players fits between the job and the piano on any screen" {
  set_time_limit(3m)
  tab = open_piano()
  choose_day(tab, each("Monday", "Tuesday", "Friday"))
  tab.focus(css("canvas"))
  expect tab.has_text(role(:status), "Enter plays")
  for (width, height) in [(568, 320), (667, 375), (320, 568), (640, 500), (1280, 800)] {
    tab.resize(width, height)
    hint = tab.bounding_box(role(:status))
    expect hint.y >= 0.0 and hint.x + hint.width <= F64(width)
    expect not tab.bounding_boxes(css(".job, canvas, .week")).any(box => box.overlaps(hint))
  }
}

test "with Ctrl, Alt or Meta held, the space bar and Enter do nothing" {
  set_time_limit(2m)
  tab = open_piano()
  tab.press("tab")
  for modifier in ["ctrl", "alt", "meta"] {
    tab.key_down(modifier)
    tab.press("space")
    tab.key_down("enter")
    wait(50ms)

    // The jar starts above this key, which the tune's first bars leave alone.
    expect ledger(tab).jar == 500 and not is_key_down(tab, 4) and not is_pressed(tab, "Sound")
    for key in ["enter", modifier] { tab.key_up(key) }
  }

  tab.key_down("enter")
  wait(50ms)
  expect is_key_down(tab, 4) and is_pressed(tab, "Sound")
}
