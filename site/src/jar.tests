import test_tabs { BrowserTab, css, wait }
import ./helpers {
  Ledger, chosen_jar, color_at, is_pouring, ledger, open_piano, point_at, pour, resting_heads,
  shows_tipped_jar, striking_keys,
}

with test_tabs

test "a click drops one seed, and holding pours twenty a second" {
  tab = open_piano()
  expect tab.texts(css(".ledger div"))
    == ["in the jar 500", "in the piano 0", "in his cheeks 0", "in his bowl 0"]
  pour(tab, "Seeds", 102.5, 0s)
  expect (ledger(tab).jar, ledger(tab).loose) == (499, 1)
  pour(tab, "Seeds", 102.5, 1s)
  expect ledger(tab).loose is 21..=23
  expect not is_pouring(tab)
}

test "chalk is drawn in a heap under where it was poured" {
  set_time_limit(2m)
  tab = open_piano()
  pour(tab, "Chalk", 132.5, 600ms)
  wait(1500ms)
  heap = color_at(tab, 132.5, 1.5)
  expect min(heap.r, heap.b) > 225
  expect color_at(tab, 102.5, 1.5).r < 120
}

test "honey is drawn between hammers, which then strike together until it's swept up" {
  set_time_limit(2m)
  heads = resting_heads()
  tab = open_piano()
  pour(tab, "Honey", 127.5, 1s)
  wait(2300ms)
  expect striking_keys(tab, heads) == [1, 21, 22, 23]
  wait(400ms)
  expect color_at(tab, 130.0, -6.5).r > 220
  tab.click("Sweep up")
  wait(100ms)
  expect color_at(tab, 130.0, -6.5).r < 100
}

test "the number keys choose a jar, and S sweeps the seeds back into theirs" {
  tab = open_piano()
  pour(tab, "Seeds", 102.5, 300ms)
  for (key, label) in [("2", "Honey"), ("3", "Chalk"), ("1", "Seeds")] {
    tab.press(key)
    expect chosen_jar(tab) == label
  }

  tab.press("s")
  expect (ledger(tab).jar, ledger(tab).loose) == (500, 0)
}

fn is_heaped(tab: BrowserTab, x: F64) -> Bool {
  color = color_at(tab, x, 0.5)
  color.r > color.b + 100
}

test "a press on his wheel pours on the doorstep, and not in the cage" {
  set_time_limit(2m)
  tab = open_piano()
  wait(100ms)
  cage = [139.5, 143.5, 152.0].map(x => color_at(tab, x, 0.5))
  expect not is_heaped(tab, 136.5)
  point_at(tab, 152.0, 11.0)
  tab.pointer_down()
  wait(500ms)
  expect shows_tipped_jar(tab, 137.0, 11.0)
  tab.pointer_up()
  point_at(tab, 70.0, 50.0)
  wait(1500ms)
  expect is_heaped(tab, 136.5) and [139.5, 143.5, 152.0].map(x => color_at(tab, x, 0.5)) == cage
  expect ledger(tab) == Ledger { jar: 489, loose: 11, cheeks: 0, bowl: 0 }
}
