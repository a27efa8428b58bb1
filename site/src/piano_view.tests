// These read the picture back. The sky has little red in it, and all that they look for has plenty.
import test_tabs { BrowserTab, wait }
import ./helpers { color_at, ledger, lure_home, open_piano, pour }

with test_tabs

fn is_sky(tab: BrowserTab, x: F64, y: F64) -> Bool {
  [0.0, 0.3, 0.6].all(nudge => color_at(tab, x, y + nudge).r < 150)
}

test "he's drawn in the air when he's catapulted" {
  tab = open_piano()
  wait(200ms)
  pour(tab, "Seeds", 18.0, 0s)

  // The second bar's bottom C flings him, and this is the top of his flight.
  wait(2100ms)
  expect is_sky(tab, 12.0, 5.0)
  expect [24.0, 28.0, 32.0].any(y => not is_sky(tab, 12.0, y))
}

test "his cheeks are drawn bulging when they're full" {
  set_time_limit(3m)
  tab = open_piano()
  pour(tab, "Seeds", 6.0, 6s)
  wait(6s)
  pour(tab, "Seeds", 16.5, 0s)
  wait(2s)
  expect ledger(tab).cheeks > 115
  expect not is_sky(tab, 21.2, 3.5) and is_sky(tab, 29.0, 3.5)
}

test "chalk is drawn on the string above it, and on no other" {
  tab = open_piano()
  pour(tab, "Chalk", 42.5, 500ms)
  wait(1s)
  expect color_at(tab, 42.5, 14.0).b > 220
  expect color_at(tab, 32.5, 14.0).b < 200
}

test "the seeds that he brings home are drawn in his bowl" {
  set_time_limit(5m)
  tab = open_piano()
  wait(100ms)
  empty = color_at(tab, 140.0, 3.4)
  lure_home(tab)
  wait(2s)
  expect color_at(tab, 140.0, 3.4) != empty
}
