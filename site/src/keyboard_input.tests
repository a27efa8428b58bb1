import test_tabs { css, role, wait }
import ./helpers {
  Silence, color_at, is_key_down, is_pouring, is_pressed, ledger, open_piano, open_tuesday,
  point_at, top_c, top_keys_down, top_keys_heard,
}
import ./speaker { Speaker }

with test_tabs, Speaker = Silence {}

test "the arrow keys move the jar, and the space bar pours" {
  tab = open_piano()
  tab.press("3")
  point_at(tab, 90.0, 36.0)
  for _ in 0..6 { tab.press_in(css("canvas"), "right") }
  tab.press("left")
  tab.key_down("space")
  wait(1s)
  tab.key_up("space")
  wait(1800ms)
  expect color_at(tab, 102.5, 0.5).r > 225
}

test "Enter holds the key nearest the jar, but only while the piano has the focus" {
  set_time_limit(2m)
  tab = open_tuesday()
  while not tab.is_focused(css("canvas")) { tab.press("shift+tab") }
  for _ in 0..45 { tab.press("right") }
  tab.key_down("enter")
  for _ in 0..10 {
    wait(150ms)
    tab.key_repeat("enter")
    expect top_keys_down(tab) == [23] and top_keys_heard() == [23]
  }

  tab.key_up("enter")
  expect top_keys_down(tab).is_empty() and ledger(tab).jar == 500
  expect tab.has_text(role(:status), "Enter plays")
  tab.press("space")
  expect ledger(tab).jar == 499
  tab.press_in("Sweep up", "enter")
  wait(300ms)
  expect ledger(tab).jar == 500 and top_keys_heard() == [23]
}

test "Enter's key stays put as the jar moves and pours, and comes up when the focus goes" {
  tab = open_tuesday()
  point_at(tab, top_c, 30.0)
  tab.focus(css("canvas"))
  tab.key_down("enter")
  for _ in 0..2 { tab.press("right") }
  tab.key_repeat("enter")
  tab.key_down("space")
  expect is_pouring(tab) and top_keys_down(tab) == [21] and top_keys_heard() == [21]
  tab.press("tab")
  expect top_keys_down(tab).is_empty()
}

test "with Ctrl, Alt or Meta held, the space bar and Enter do nothing" {
  set_time_limit(2m)
  tab = open_piano()
  tab.press("tab")
  for modifier in ["ctrl", "alt", "meta"] {
    tab.key_down(modifier)
    tab.press("space")
    tab.key_down("enter")
    wait(50ms)

    // The jar starts above this key, which the tune's first bars leave alone.
    expect ledger(tab).jar == 500 and not is_key_down(tab, 4) and not is_pressed(tab, "Sound")
    for key in ["enter", modifier] { tab.key_up(key) }
  }

  tab.key_down("enter")
  wait(50ms)
  expect is_key_down(tab, 4) and is_pressed(tab, "Sound")
}
