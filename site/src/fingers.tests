// The ways in which a press ends. test/mouse_buttons.py and test/lost_focus.py have the rest.
import test_tabs { becomes_true, css, wait }
import ./helpers {
  Silence, is_pouring, is_pressed, keys_heard, lure_home, on_keys, open_piano, open_tuesday,
  point_at, press_at, top_d, top_e, top_keys_down, x_of,
}
import ./speaker { Speaker }

with test_tabs, Speaker = Silence {}

test "pouring by key stops when the focus moves on" {
  tab = open_piano()
  tab.focus(css("canvas"))
  tab.key_down("space")
  expect is_pouring(tab)
  tab.press("tab")
  expect not is_pouring(tab)
}

test "pouring stops when the button is let go outside the piano" {
  tab = open_piano()
  point_at(tab, 100.0, 20.0)
  tab.pointer_down()
  point_at(tab, 168.0, 62.0)
  expect is_pouring(tab)
  tab.pointer_up()
  expect not is_pouring(tab)
}

test "pouring stops when the tab is hidden" {
  tab = open_piano()
  point_at(tab, 100.0, 20.0)
  tab.pointer_down()
  tab.hide()
  wait(1m)
  tab.show()
  expect not is_pouring(tab)
}

test "a second finger doesn't stop the first, but an interruption does" {
  tab = open_piano()
  tab.finger_down(css("canvas"), 700.0, 200.0)
  tab.finger_down(css("canvas"), 800.0, 200.0, finger: 2)
  tab.finger_up(finger: 2)
  expect is_pouring(tab)
  tab.cancel_touch()
  expect not is_pouring(tab)
}

test "a click doesn't end the space bar's pour, nor the space bar the mouse's" {
  set_time_limit(2m)
  tab = open_piano()
  tab.press("tab")
  tab.key_down("space")
  point_at(tab, x_of(17), 20.0)
  tab.pointer_down()
  tab.pointer_up()
  expect is_pouring(tab)
  tab.key_up("space")
  expect not is_pouring(tab)

  tab.pointer_down()
  tab.press("space")
  expect tab.is_focused(css("canvas")) and is_pouring(tab)
  tab.pointer_up()
  expect not is_pouring(tab)
}

test "a key leaves the sound off if it was switched off, and comes up if the tab is left" {
  tab = open_tuesday()
  for _ in 0..2 { tab.click("Sound") }
  press_at(tab, top_e, on_keys)
  wait(300ms)
  expect top_keys_down(tab) == [23]
  tab.hide()
  wait(1s)
  tab.show()
  expect top_keys_down(tab).is_empty() and keys_heard().is_empty()
  expect not is_pressed(tab, "Sound")
}

test "a key comes up when it's let go outside the piano, or in a pause" {
  tab = open_tuesday()
  press_at(tab, top_e, on_keys)
  expect top_keys_down(tab) == [23]
  if each(true, false) { point_at(tab, 170.0, -30.0) } else { tab.press("p") }
  tab.pointer_up()
  expect top_keys_down(tab).is_empty()
  point_at(tab, top_d, on_keys)
  expect top_keys_down(tab).is_empty()
}

test "a key that's held as the report opens comes up" {
  set_time_limit(5m)
  tab = open_piano()
  lure_home(tab)
  press_at(tab, top_e, on_keys)
  expect top_keys_down(tab).has(23)
  expect becomes_true(4s, () => tab.is_visible("Monday's report"))
  expect not top_keys_down(tab).has(23)
}
