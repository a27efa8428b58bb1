// Pausing, and starting a new game.
import test_tabs { BrowserTab, role, wait }
import ./helpers {
  Silence, chosen_jar, color_at, is_pressed, ledger, on_keys, open_piano, open_tuesday, point_at,
  pour, press_at, top_e, top_keys_heard,
}
import ./speaker { Speaker }

with test_tabs, Speaker = Silence {}

test "a key ends a pause" {
  tab = open_tuesday()
  tab.click("Pause")
  press_at(tab, top_e, on_keys)
  wait(200ms)
  expect top_keys_heard() == [23] and not is_pressed(tab, "Pause")
}

test "starting over puts every seed back, even while the piano is paused" {
  tab = open_piano()
  pour(tab, "Seeds", 7.0, 1s)
  tab.click("Pause")
  expect tab.texts(role(:status)) == ["Assembly is paused."] and ledger(tab).cheeks > 0
  tab.click("Start over")
  expect ledger(tab).jar == 500
  expect tab.has_text(role(:status), "Gerald is asleep")
}

// It's just above the jar's mouth, and this is a strip of it that's clear of its words.
fn shows_pouring_bubble(tab: BrowserTab, x: F64, y: F64) -> Bool {
  wait(100ms)
  [-8.0, 8.0].all(aside => color_at(tab, x + aside, y + 7.4).r == 255)
}

test "a new game ends a pause, but keeps the jar and the silence, and brings no bubble back" {
  set_time_limit(2m)
  tab = open_piano()
  point_at(tab, 70.0, 30.0)
  expect shows_pouring_bubble(tab, 70.0, 30.0)
  pour(tab, "Seeds", 70.0, 0s)
  for button in ["Honey", "Sound", "Pause"] { tab.click(button) }
  expect ledger(tab).jar == 499
  tab.click("Sweep up")
  expect ledger(tab).jar == 500 and tab.texts(role(:status)) == ["Assembly is paused."]

  for button in ["Start over", "Thursday, not home yet"] {
    tab.click(button)
    expect not is_pressed(tab, "Pause") and not tab.has_text(role(:status), "paused")
    expect chosen_jar(tab) == "Honey" and not is_pressed(tab, "Sound")
    point_at(tab, 70.0, 30.0)
    expect not shows_pouring_bubble(tab, 70.0, 30.0)
  }
}
