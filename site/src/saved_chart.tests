import test_tabs { BrowserTab, becomes_true, css, wait }
import ./helpers { choose_day, job_of, ledger, lure_home, open_piano, pour, spread }

with test_tabs

// The stars that each day's button shows.
fn chart_in(tab: BrowserTab) -> List<Text> { tab.texts(css(".week .best")) }

fn stars_in(tab: BrowserTab) -> Int { tab.count(css(".earned")) }

fn keep_pouring(tab: BrowserTab) {
  expect becomes_true(4s, () => tab.is_visible("Keep pouring"))
  wait(1s)
  tab.click("Keep pouring")
}

fn reload(tab: BrowserTab) {
  tab.reload()
  tab.set_frame_rate(20)
}

test "a day keeps its most stars, even those earned after the report, but none if he's not home" {
  set_time_limit(8m)
  tab = open_piano()
  expect job_of(tab).starts_with("Monday") and chart_in(tab) == ["", "", "", "", ""]
  lure_home(tab)
  expect stars_in(tab) == 2 and chart_in(tab)[0] == "2"
  keep_pouring(tab)
  pour(tab, "Chalk", 62.5, 600ms)
  expect becomes_true(5s, () => stars_in(tab) == 3)
  expect chart_in(tab)[0] == "3"

  tab.click("Start over")
  lure_home(tab)
  expect stars_in(tab) == 2 and chart_in(tab)[0] == "3"

  choose_day(tab, "Wednesday")
  pour(tab, "Seeds", 4.0, 5500ms)
  pour(tab, "Honey", 67.5, 1s)
  pour(tab, "Chalk", 62.5, 600ms)
  expect becomes_true(8s, () => ledger(tab).loose == 0)
  pour(tab, "Chalk", 7.0, 0s)
  wait(3s)
  pour(tab, "Seeds", 25.0, 300ms)
  expect becomes_true(20s, () => stars_in(tab) == 4)

  reload(tab)
  expect job_of(tab).starts_with("Tuesday") and ledger(tab).jar == 500 and stars_in(tab) == 0
  expect chart_in(tab) == ["3", "", "", "", ""]
  expect tab.is_visible("Monday, 3 stars") and tab.is_visible("Wednesday, not home yet")
  expect tab.stored_keys(:local) == ["chart"] and tab.stored_keys(:session).is_empty()
}

test "two tabs that play at once, and finish different days, both add to the chart" {
  set_time_limit(8m)
  (one, other) = (open_piano(), open_piano())
  for tab in [one, other] { tab.set_frame_rate(15) }
  choose_day(other, "Tuesday")
  spread(other, "Honey", 87, 132, 20s, () => job_of(other).contains("unlatched"))
  other.click("Sweep up")
  for x in [37.0, 62.0, 82.0, 102.0, 133.0] {
    for tab in [one, other] { pour(tab, "Seeds", x, 0s) }
  }

  expect becomes_true(60s, () => ledger(one).bowl > 0 and ledger(other).bowl > 0)
  wait(100ms)
  both = ["{stars_in(one)}", "{stars_in(other)}", "", "", ""]
  expect chart_in(one) == both and chart_in(other) == both
  reload(one)
  expect chart_in(one) == both and job_of(one).starts_with("Wednesday")
}

test "a save keeps what another tab has saved, even if this one hasn't heard of it" {
  set_time_limit(5m)
  tab = open_piano()
  tab.store(:local, "chart", `{"stars":[1,0,0,5,0]}`, is_heard: false)
  lure_home(tab)
  expect tab.stored(:local, "chart") == `{"stars":[2,0,0,5,0]}`
  expect chart_in(tab) == ["2", "", "", "5", ""]
}

test "rubbish doesn't lower the chart in an open page, and a new page starts an empty one" {
  set_time_limit(3m)
  tab = open_piano()
  for rubbish in [
    "%$!",
    "null",
    `{"stars":[3,3]}`,
    `{"stars":[7,0,0,0,0]}`,
    `{"stars":[-1,2,0,0,0]}`,
  ] {
    tab.store(:local, "chart", `{"stars":[4,6,0,1,0]}`)
    tab.store(:local, "chart", rubbish)
    expect chart_in(tab) == ["4", "6", "", "1", ""]
    reload(tab)
    expect job_of(tab).starts_with("Monday") and chart_in(tab) == ["", "", "", "", ""]
  }
}

test "if the chart can't be saved, the game plays on and keeps it for the visit" {
  set_time_limit(5m)
  tab = open_piano()
  tab.set_storage_full(true)
  lure_home(tab)
  keep_pouring(tab)
  choose_day(tab, "Friday")
  expect chart_in(tab) == ["2", "", "", "", ""] and tab.stored(:local, "chart") is none
}
