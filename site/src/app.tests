import test_tabs { becomes_true, css, open_tab, role, wait }
import ./helpers { color_at, ledger, lure_home, open_piano, pour }

with test_tabs

test "the page shows the inside of the piano" {
  tab = open_tab("/")
  wait(100ms)
  expect tab.title() == "Hamster in the School Piano"
  expect tab.has_text(role(:status), "Gerald is asleep")
  sky = color_at(tab, 6.0, 30.0)
  expect sky.b > sky.r + 50
}

test "he's drawn in his bed until seeds lure him out, and the page counts what he eats" {
  set_time_limit(2m)
  tab = open_piano()
  wait(500ms)
  expect color_at(tab, 4.0, 6.0).r > 130
  pour(tab, "Seeds", 36.0, 0s)
  wait(8s)
  expect color_at(tab, 4.0, 6.0).r < 100
  expect (ledger(tab).loose, ledger(tab).cheeks) == (0, 1)
}

test "a trail of seeds leads him home, where they end up in his bowl" {
  set_time_limit(3m)
  tab = open_piano()
  lure_home(tab)
  expect tab.has_text(role(:status), "Gerald is home")
  expect (ledger(tab).jar, ledger(tab).cheeks) == (495, 0)
}

test "a pour stays fresh through a minute's pause, and then draws him away from his sneeze" {
  set_time_limit(8m)
  tab = open_piano()
  tab.set_frame_rate(15)
  for _ in 0..2 {
    pour(tab, "Seeds", 4.0, 3300ms)
    expect becomes_true(5s, () => ledger(tab).loose == 0)
  }

  for x in [28.0, 48.0, 68.0, 84.0] {
    pour(tab, "Seeds", x, 0s)
    expect becomes_true(15s, () => ledger(tab).loose == 0)
  }

  while ledger(tab).jar > 360 { pour(tab, "Seeds", 80.0, 0s) }
  expect becomes_true(3s, () => ledger(tab).cheeks == 140)
  pour(tab, "Chalk", 80.0, 0s)
  wait(5s)
  expect tab.has_text(role(:status), "stale seeds")

  // He has sneezed toward the bass, and is about five hammers short of this.
  pour(tab, "Seeds", 102.0, 500ms)
  tab.click("Pause")
  before = ledger(tab)
  tab.set_frame_rate(1)
  wait(1m)
  expect ledger(tab) == before and color_at(tab, 94.0, 7.0).r < 130

  tab.set_frame_rate(15)
  tab.click("Pause")
  wait(2s)
  expect ledger(tab) == before and tab.has_text(role(:status), "follows his nose")
  expect becomes_true(7s, () => ledger(tab).cheeks > before.cheeks)
  expect color_at(tab, 94.0, 7.0).r > 200
}

test "the whole piano and its buttons fit in the window, on a laptop or a phone" {
  tab = open_piano()
  for (width, height) in [(1280, 800), (1366, 640), (844, 390), (360, 700)] {
    tab.resize(width, height)
    expect not tab.overflows_horizontally(css("html"))
    for box in tab.bounding_boxes(css("canvas, button")) {
      expect box.y + box.height <= F64(height)
    }
  }
}

test "every seed is accounted for after pressing things at random" {
  set_time_limit(5m)
  tab = open_piano()
  tab.set_frame_rate(2)
  tab.run_random_steps(30)
  _ = ledger(tab)
}
