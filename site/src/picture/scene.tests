// These read the picture back. The sky has little red in it, and all that they look for has plenty.
import test_tabs { BrowserTab, TestColor, open_tab, wait }
import ../helpers {
  choose_day, color_at, job_of, ledger, lure_home, open_piano, pour, resting_heads, spread,
  striking_keys, x_of,
}

with test_tabs

fn is_sky(tab: BrowserTab, x: F64, y: F64) -> Bool {
  [0.0, 0.3, 0.6].all(nudge => color_at(tab, x, y + nudge).r < 150)
}

test "the hammers are drawn playing the tune" {
  set_time_limit(2m)
  heads = resting_heads()
  tab = open_tab("/")
  wait(110ms)
  expect striking_keys(tab, heads) == [0, 14]
  wait(300ms)
  expect striking_keys(tab, heads).is_empty()
  wait(233ms)
  expect striking_keys(tab, heads) == [9, 11, 16]
}

test "he's drawn in the air when he's catapulted" {
  tab = open_piano()
  wait(200ms)
  pour(tab, "Seeds", 18.0, 0s)

  // The second bar's bottom C flings him, and this is the top of his flight.
  wait(2100ms)
  expect is_sky(tab, 12.0, 5.0)
  expect [24.0, 28.0, 32.0].any(y => not is_sky(tab, 12.0, y))
}

test "his cheeks are drawn bulging when they're full" {
  set_time_limit(3m)
  tab = open_piano()
  pour(tab, "Seeds", 6.0, 6s)
  wait(6s)
  pour(tab, "Seeds", 16.5, 0s)
  wait(2s)
  expect ledger(tab).cheeks > 115
  expect not is_sky(tab, 21.2, 3.5) and is_sky(tab, 29.0, 3.5)
}

test "chalk is drawn on the string above it, and on no other" {
  tab = open_piano()
  pour(tab, "Chalk", 42.5, 500ms)
  wait(1s)
  expect color_at(tab, 42.5, 14.0).b > 220
  expect color_at(tab, 32.5, 14.0).b < 200
}

test "the seeds that he brings home are drawn in his bowl" {
  set_time_limit(5m)
  tab = open_piano()
  wait(100ms)
  empty = color_at(tab, 140.0, 3.4)
  lure_home(tab)
  wait(2s)
  expect color_at(tab, 140.0, 3.4) != empty
}

fn are_plainly_different(one: TestColor, other: TestColor) -> Bool {
  (one.r - other.r).abs() + (one.g - other.g).abs() + (one.b - other.b).abs() > 90
}

// The hammers that have a blue wall behind them, counted from 1.
fn marked_hammers(tab: BrowserTab) -> List<Int> {
  List.filled_by(24, key => key + 1).filter(at => color_at(tab, x_of(at - 1) - 2.0, -10.5).b > 200)
}

fn shows_padlock(tab: BrowserTab) -> Bool { color_at(tab, 143.5, 7.5).r < 80 }

test "each day has its own sky, and shows its latch and its marks" {
  set_time_limit(3m)
  tab = open_piano()
  var skies = List<TestColor>()
  for (day, marks) in [
    ("Tuesday", List.filled_by(3, at => 22 + at)),
    ("Wednesday", []),
    ("Thursday", [15]),
    ("Friday", [22, 23, 24]),
    ("Monday", []),
  ] {
    choose_day(tab, day)
    wait(100ms)
    sky = color_at(tab, 70.0, 30.0)
    expect skies.all(other => are_plainly_different(sky, other))
    skies.push(sky)
    expect marked_hammers(tab) == marks and shows_padlock(tab) == (day != "Monday")
  }
}

test "the padlock and the marks go when the job is done" {
  set_time_limit(3m)
  tab = open_piano()
  choose_day(tab, "Tuesday")
  spread(tab, "Honey", 87, 132, 20s, () => job_of(tab).contains("4 of 5"))
  expect shows_padlock(tab)
  spread(tab, "Honey", 87, 132, 20s, () => job_of(tab).contains("unlatched"))
  tab.click("Sweep up")
  wait(100ms)
  expect not shows_padlock(tab) and marked_hammers(tab).is_empty()
}

test "a seed is drawn bright for ten seconds, and then gray" {
  set_time_limit(3m)
  tab = open_piano()
  tab.set_frame_rate(15)

  // Monday's tune never plays this hammer.
  pour(tab, "Seeds", 102.5, 400ms)
  wait(9s)
  fresh = color_at(tab, 102.5, 0.5)
  wait(1200ms)
  stale = color_at(tab, 102.5, 0.5)
  expect fresh.r > fresh.b + 100 and (stale.r - stale.b).abs() < 20
  expect are_plainly_different(fresh, stale)
}
