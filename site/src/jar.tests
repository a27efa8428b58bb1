import test_tabs { BrowserTab, css, role, wait }
import ./helpers {
  Ledger, chosen_jar, color_at, is_pouring, ledger, open_piano, point_at, pour, resting_heads,
  shows_tipped_jar, slide_finger, striking_keys, touch, x_of,
}

with test_tabs

test "a click drops one seed, and holding pours twenty a second" {
  tab = open_piano()
  expect tab.texts(css(".ledger div"))
    == ["in the jar 500", "in the piano 0", "in his cheeks 0", "in his bowl 0"]
  pour(tab, "Seeds", 102.5, 0s)
  expect (ledger(tab).jar, ledger(tab).loose) == (499, 1)
  pour(tab, "Seeds", 102.5, 1s)
  expect ledger(tab).loose is 21..=23
  expect not is_pouring(tab)
}

test "chalk is drawn in a heap under where it was poured" {
  set_time_limit(2m)
  tab = open_piano()
  pour(tab, "Chalk", 132.5, 600ms)
  wait(1500ms)
  heap = color_at(tab, 132.5, 1.5)
  expect min(heap.r, heap.b) > 225
  expect color_at(tab, 102.5, 1.5).r < 120
}

test "honey is drawn between hammers, which then strike together until it's swept up" {
  set_time_limit(2m)
  heads = resting_heads()
  tab = open_piano()
  pour(tab, "Honey", 127.5, 1s)
  wait(2300ms)
  expect striking_keys(tab, heads) == [1, 21, 22, 23]
  wait(400ms)
  expect color_at(tab, 130.0, -6.5).r > 220
  tab.click("Sweep up")
  wait(100ms)
  expect color_at(tab, 130.0, -6.5).r < 100
}

test "the number keys choose a jar, and S sweeps the seeds back into theirs" {
  tab = open_piano()
  pour(tab, "Seeds", 102.5, 300ms)
  for (key, label) in [("2", "Honey"), ("3", "Chalk"), ("1", "Seeds")] {
    tab.press(key)
    expect chosen_jar(tab) == label
  }

  tab.press("s")
  expect (ledger(tab).jar, ledger(tab).loose) == (500, 0)
}

test "the arrow keys move the jar, and the space bar pours" {
  tab = open_piano()
  tab.press("3")
  point_at(tab, 90.0, 36.0)
  for _ in 0..6 { tab.press_in(css("canvas"), "right") }
  tab.press("left")
  tab.key_down("space")
  wait(1s)
  tab.key_up("space")
  wait(1800ms)
  expect color_at(tab, 102.5, 0.5).r > 225
}

test "a player who tabs to the piano is shown how to pour, until they have" {
  tab = open_piano()
  tab.press("tab")
  expect tab.texts(role(:status))
    == ["The arrow keys move the jar, the space bar pours, and Enter plays the key below."]
  tab.press("tab")
  expect tab.has_text(role(:status), "Gerald is asleep")
  tab.press("shift+tab")
  tab.press("space")
  expect ledger(tab).jar < 500 and tab.has_text(role(:status), "Gerald")
}

test "a right click brings up no hint, but tabbing back to the piano does" {
  tab = open_piano()
  tab.right_click(css("canvas"))
  expect tab.is_focused(css("canvas")) and tab.has_text(role(:status), "Gerald is asleep")
  tab.hide()
  tab.show()
  expect tab.has_text(role(:status), "Gerald is asleep")
  tab.press("tab")
  tab.press("shift+tab")
  expect tab.has_text(role(:status), "The arrow keys")
}

test "pouring by key stops when the focus moves on" {
  tab = open_piano()
  tab.focus(css("canvas"))
  tab.key_down("space")
  expect is_pouring(tab)
  tab.press("tab")
  expect not is_pouring(tab)
}

test "pouring stops when the button is let go outside the piano" {
  tab = open_piano()
  point_at(tab, 100.0, 20.0)
  tab.pointer_down()
  point_at(tab, 168.0, 62.0)
  expect is_pouring(tab)
  tab.pointer_up()
  expect not is_pouring(tab)
}

test "pouring stops when the tab is hidden" {
  tab = open_piano()
  point_at(tab, 100.0, 20.0)
  tab.pointer_down()
  tab.hide()
  wait(1m)
  tab.show()
  expect not is_pouring(tab)
}

test "a second finger doesn't stop the first, but an interruption does" {
  tab = open_piano()
  tab.finger_down(css("canvas"), 700.0, 200.0)
  tab.finger_down(css("canvas"), 800.0, 200.0, finger: 2)
  tab.finger_up(finger: 2)
  expect is_pouring(tab)
  tab.cancel_touch()
  expect not is_pouring(tab)
}

test "a right click pours nothing" {
  tab = open_piano()
  tab.right_click(css("canvas"))
  expect ledger(tab).jar == 500
}

test "a click doesn't end the space bar's pour, nor the space bar the mouse's" {
  set_time_limit(2m)
  tab = open_piano()
  tab.press("tab")
  tab.key_down("space")
  point_at(tab, x_of(17), 20.0)
  tab.pointer_down()
  tab.pointer_up()
  expect is_pouring(tab)
  tab.key_up("space")
  expect not is_pouring(tab)

  tab.pointer_down()
  tab.press("space")
  expect tab.is_focused(css("canvas")) and is_pouring(tab)
  tab.pointer_up()
  expect not is_pouring(tab)
}

test "a second finger among the strings neither moves the jar nor keeps it pouring" {
  set_time_limit(2m)
  tab = open_piano()
  touch(tab, 1, x_of(11), 30.0)
  touch(tab, 2, x_of(17), 30.0)
  slide_finger(tab, 2, x_of(19), 30.0)
  expect is_pouring(tab) and shows_tipped_jar(tab, x_of(11), 30.0)
  expect not [17, 19].any(key => shows_tipped_jar(tab, x_of(key), 30.0))
  tab.finger_up(finger: 1)
  expect not is_pouring(tab)
}

fn is_heaped(tab: BrowserTab, x: F64) -> Bool {
  color = color_at(tab, x, 0.5)
  color.r > color.b + 100
}

test "a press on his wheel pours on the doorstep, and not in the cage" {
  set_time_limit(2m)
  tab = open_piano()
  wait(100ms)
  cage = [139.5, 143.5, 152.0].map(x => color_at(tab, x, 0.5))
  expect not is_heaped(tab, 136.5)
  point_at(tab, 152.0, 11.0)
  tab.pointer_down()
  wait(500ms)
  expect shows_tipped_jar(tab, 137.0, 11.0)
  tab.pointer_up()
  point_at(tab, 70.0, 50.0)
  wait(1500ms)
  expect is_heaped(tab, 136.5) and [139.5, 143.5, 152.0].map(x => color_at(tab, x, 0.5)) == cage
  expect ledger(tab) == Ledger { jar: 489, loose: 11, cheeks: 0, bowl: 0 }
}
