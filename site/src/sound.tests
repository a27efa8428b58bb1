import test_tabs { BrowserTab, becomes_true, css, role, wait }
import ./helpers {
  Head, Silence, color_at, is_pressed, keys_heard, ledger, lure_home, open_piano, point_at, pour,
  resting_heads, striking_keys, x_of,
}

with test_tabs, Speaker = Silence {}

fn keys_heard_in(time: Duration) -> List<Int> {
  before = keys_heard().size
  wait(time)
  keys_heard()[before..]
}

test "the piano is silent until the first pour, and then plays its tune" {
  tab = open_piano()
  expect keys_heard_in(1400ms).is_empty()
  pour(tab, "Seeds", 102.0, 0s)
  expect keys_heard_in(1s) == [0, 21, 9, 11]
}

test "neither a right click nor a drag from the title starts the sound, or changes the advice" {
  set_time_limit(2m)
  tab = open_piano()
  if each(true, false) {
    point_at(tab, 70.0, 20.0)
    tab.right_click(css("canvas"))
  } else {
    tab.hover(css("h1"))
    tab.pointer_down()
    point_at(tab, 70.0, 20.0)
    tab.pointer_up()
  }

  expect keys_heard_in(700ms).is_empty() and not is_pressed(tab, "Sound")
  expect ledger(tab).jar == 500
    and tab.texts(role(:status))
      == ["Gerald is asleep. Pour some seeds near him, and lure him to his cage."]
  pour(tab, "Seeds", 102.0, 0s)
  expect not keys_heard_in(700ms).is_empty()
}

test "sound that has been turned off stays off, even after a pour" {
  tab = open_piano()
  tab.click("Sound")
  expect keys_heard_in(300ms) == [0, 14]
  tab.click("Sound")
  expect Speaker.damp.calls.size == 1
  pour(tab, "Seeds", 102.0, 0s)
  expect keys_heard_in(1s).is_empty()
  expect not is_pressed(tab, "Sound")
  tab.press("m")
  expect keys_heard_in(500ms) == [0, 21]
}

test "chalk muffles only the note that it lies under" {
  tab = open_piano()
  pour(tab, "Chalk", 128.0, 400ms)
  wait(3s)
  expect Speaker.strike.calls
      .filter(call => call.args.clearness < 0.3)
      .map(call => Int(call.args.key))
    == [22]
}

// On a screen this slow, a strike lasts for just one frame. So each frame has to show the hammers
// of the notes that it plays, and no others. Returns all the keys that were heard.
//
// Start it on a whole fifth of a second. A wait that ends between frames gets an extra one.
fn watch_slowly(tab: BrowserTab, heads: [Head], frames: Int) -> List<Int> {
  tab.set_frame_rate(5)
  var keys = List<Int>()
  for _ in 0..frames {
    heard = keys_heard_in(200ms)
    expect striking_keys(tab, heads) == heard.sorted()
    keys.append(heard)
  }

  keys
}

test "all through a sneeze on a slow screen, each note's hammer is drawn striking" {
  set_time_limit(3m)
  heads = resting_heads()
  tab = open_piano()
  pour(tab, "Seeds", 7.0, 1500ms)
  wait(3s)
  expect ledger(tab).cheeks > 24
  pour(tab, "Chalk", 7.0, 0s)
  wait(1100ms)
  expect Set.of(watch_slowly(tab, heads, 28)).size == 24
}

test "with every seed in his cheeks, he neither hides a hammer nor passes for one" {
  set_time_limit(8m)
  heads = resting_heads()
  tab = open_piano()
  tab.set_frame_rate(15)
  for _ in 0..8 {
    pour(tab, "Seeds", 4.0, 3s)
    wait(2s)
  }

  // He has to finish those first, or he'd leave the last few to go stale in his bed.
  wait(1s)
  expect ledger(tab).loose == 0
  for x in [25.0, 40.0, 52.0] {
    pour(tab, "Seeds", x, 200ms)
    wait(3s)
  }

  wait(1s)
  expect ledger(tab).cheeks == 500

  // He sits on keys 5 to 7, and his cheeks bulge over their neighbors.
  for key in 4..=9 { expect color_at(tab, x_of(key), 4.5).r > 200 }
  heard = watch_slowly(tab, heads, 72)
  expect Set.of(heard.filter(key => key is 4..=9)) == Set.of([4, 8, 9])
}

test "neither the jar nor its honey hides a hammer" {
  set_time_limit(3m)
  heads = resting_heads()
  tab = open_piano()
  tab.click("Sound")
  tab.click("Honey")
  point_at(tab, 63.0, 8.0)
  expect watch_slowly(tab, heads, 10).has(9)
  tab.pointer_down()
  expect watch_slowly(tab, heads, 24).has(8)
}

test "nothing is heard while the report covers the hammers" {
  set_time_limit(5m)
  tab = open_piano()
  lure_home(tab)
  expect becomes_true(4s, () => tab.is_visible("Monday's report"))
  expect keys_heard_in(2s).is_empty()
  tab.click("Keep pouring")
  expect not keys_heard_in(1s).is_empty()
}

// The proofs count time in ticks, so this is what ties their seconds to the clock.
test "the tenth beat comes after 4.87 seconds, on a slow screen or a fast one" {
  set_time_limit(5m)
  tab = open_piano()
  tab.set_frame_rate(each(16, 90))
  tab.click("Sound")
  wait(4830ms)
  expect keys_heard_in(70ms) == [4, 20]
}

test "pausing stops the notes, and pouring starts them again" {
  tab = open_piano()
  tab.click("Sound")
  wait(300ms)
  tab.click("Pause")
  expect keys_heard_in(2s).is_empty()
  pour(tab, "Seeds", 102.0, 0s)
  expect not is_pressed(tab, "Pause")
  expect keys_heard_in(500ms) == [9, 11, 16]
}
