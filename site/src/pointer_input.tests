// Playing and pouring by mouse or finger. fingers.tests has the ways in which a press ends.
import test_tabs { css, role, wait }
import ./helpers {
  Silence, color_at, is_pouring, is_pressed, keys_heard, ledger, on_keys, open_piano, open_tuesday,
  point_at, press_at, resting_heads, shows_tipped_jar, slide_finger, striking_keys, top_c, top_d,
  top_e, top_keys_down, top_keys_heard, touch, x_of,
}
import ./speaker { Speaker }

with test_tabs, Speaker = Silence {}

test "a held key starts the sound, plays one note at once, and stays down until it's let go" {
  set_time_limit(2m)
  tab = open_tuesday()
  tab.click("Seeds")
  press_at(tab, top_e, on_keys)
  expect is_pressed(tab, "Sound")
  wait(200ms)
  expect top_keys_heard() == [23]
  for _ in 0..36 { expect top_keys_down(tab) == [23] }
  tab.pointer_up()
  expect top_keys_down(tab).is_empty() and top_keys_heard() == [23] and ledger(tab).jar == 500
  expect keys_heard().filter(key => key < 21) == [4, 18, 6, 8, 18, 4, 18, 6, 8, 15, 0, 16]

  // The hint is only for keyboard players.
  expect tab.has_text(role(:status), "Spread honey")
}

test "the player's note comes from a hammer that's drawn striking" {
  set_time_limit(2m)
  heads = resting_heads()
  tab = open_tuesday()
  wait(200ms)
  press_at(tab, top_e, on_keys)
  wait(50ms)
  expect top_keys_heard().is_empty() and striking_keys(tab, heads).is_empty()
  wait(50ms)
  expect top_keys_heard() == [23] and striking_keys(tab, heads) == [23]
}

test "a slide plays each key once, and pours nothing when it goes up among the strings" {
  set_time_limit(2m)
  tab = open_tuesday()
  press_at(tab, top_c, on_keys)
  for at, x in [top_c, top_d, top_e] {
    point_at(tab, x, on_keys)
    expect top_keys_down(tab) == [21 + at]
    point_at(tab, x + 1.0, on_keys)
    wait(450ms)
  }

  point_at(tab, 100.0, 20.0)
  expect top_keys_down(tab).is_empty()
  wait(500ms)
  tab.pointer_up()
  point_at(tab, top_c, on_keys)
  wait(300ms)
  expect top_keys_heard() == [21, 22, 23]
    and ledger(tab).jar == 500
    and top_keys_down(tab).is_empty()
}

test "each half of a black key plays the white key beneath it" {
  tab = open_tuesday()
  wait(50ms)
  for x in [124.3, 125.7] {
    expect color_at(tab, x, -16.5).r < 80
    press_at(tab, x, -16.5)
    tab.pointer_up()
    wait(1s)
  }

  expect top_keys_heard() == [21, 22] and ledger(tab).jar == 500
}

test "a pour that slides onto a key goes on, and the key stays up" {
  tab = open_tuesday()
  press_at(tab, top_d, 20.0)
  point_at(tab, top_d, on_keys)
  expect is_pouring(tab) and top_keys_down(tab).is_empty() and top_keys_heard().is_empty()
}

test "a press on the wood at either side of the keys pours, even if it slides onto them" {
  tab = open_tuesday()
  press_at(tab, each(14.5, 135.5), on_keys)
  expect ledger(tab).jar == 499
  point_at(tab, top_e, on_keys)
  expect is_pouring(tab) and top_keys_down(tab).is_empty() and top_keys_heard().is_empty()
}

test "two fingers play while a third pours, whichever came first" {
  set_time_limit(2m)
  tab = open_tuesday()
  pours_first = each(true, false)
  if pours_first { touch(tab, 1, 72.5, 30.0) }
  touch(tab, 2, top_c, on_keys)
  touch(tab, 3, top_e, on_keys)
  if not pours_first { touch(tab, 1, 72.5, 30.0) }
  expect is_pouring(tab) and top_keys_heard() == [21, 23] and top_keys_down(tab) == [21, 23]
  expect shows_tipped_jar(tab, 72.5, 30.0)
  tab.finger_up(finger: 2)
  expect is_pouring(tab) and top_keys_down(tab) == [23]
  slide_finger(tab, 3, top_d, on_keys)
  expect is_pouring(tab) and top_keys_down(tab) == [22] and shows_tipped_jar(tab, 72.5, 30.0)
  tab.finger_up(finger: 1)
  expect not is_pouring(tab)
    and top_keys_down(tab) == [22]
    and not shows_tipped_jar(tab, 72.5, 30.0)
  tab.cancel_touch()
  expect top_keys_down(tab).is_empty() and top_keys_heard() == [21, 23, 22]
}

test "a right click plays nothing" {
  tab = open_tuesday()
  point_at(tab, top_e, on_keys)
  tab.right_click(css("canvas"))
  wait(200ms)
  expect top_keys_heard().is_empty() and top_keys_down(tab).is_empty()
}

test "a right click pours nothing" {
  tab = open_piano()
  tab.right_click(css("canvas"))
  expect ledger(tab).jar == 500
}

test "a second finger among the strings neither moves the jar nor keeps it pouring" {
  set_time_limit(2m)
  tab = open_piano()
  touch(tab, 1, x_of(11), 30.0)
  touch(tab, 2, x_of(17), 30.0)
  slide_finger(tab, 2, x_of(19), 30.0)
  expect is_pouring(tab) and shows_tipped_jar(tab, x_of(11), 30.0)
  expect not [17, 19].any(key => shows_tipped_jar(tab, x_of(key), 30.0))
  tab.finger_up(finger: 1)
  expect not is_pouring(tab)
}
