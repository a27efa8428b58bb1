import random
import test_tabs { BoundingBox, BrowserTab, becomes_true, css, role, wait }
import ./helpers { choose_day, job_of, ledger, lure_home, open_piano, pour, spread }

test "each subject gives its own figure" {
  tally = Tally {
    ticks_at_large: 4530,
    flings: 7,
    terrible_chords: 1,
    muffled_notes: 12,
    silenced_notes: 3,
    biggest_sneeze: 88,
  }

  expect subjects_of(tally).map(((_, remark)) => remark) == [
    "75 seconds late",
    "Catapulted 7 times",
    "1 terrible chord",
    "12 notes muffled, 3 sat on",
    "88 seeds in one sneeze",
    "Wounded",
  ]
}

test "each mark of zero gets a remark" {
  expect subjects_of(Tally {}).map(((_, remark)) => remark) == [
    "On time, for once",
    "Forgot his kit again",
    "Far too tuneful",
    "Can be heard in the corridor",
    "Must learn to share",
    "Intact, somehow",
  ]

  expect quiet_work_of(Tally { muffled_notes: 1 }) == "1 note muffled, but fidgets"
  expect quiet_work_of(Tally { silenced_notes: 4 }) == "Never mumbles, 4 sat on"
}

test dignity_after {
  1  => "Ruffled"
  4  => "Ruffled"
  5  => "Wounded"
  19 => "Wounded"
  20 => "Will be writing to the governors"
}

test "the report comes when he's home, and he can then escape again" with test_tabs {
  set_time_limit(5m)
  tab = open_piano()
  for _ in 0..3 { pour(tab, "Seeds", 7.0, 0s) }
  wait(1s)
  pour(tab, "Chalk", 7.0, 0s)
  wait(2s)
  tab.click("Sweep up")
  lure_home(tab)
  expect becomes_true(4s, () => tab.is_visible("Monday's report"))
  expect tab.texts(css(".report dd"))[2..5]
    == ["Far too tuneful", "Can be heard in the corridor", "3 seeds in one sneeze"]
  expect tab.texts(css(".report p")) == ["Home, unhurt, with 2 of 6 gold stars."]

  wait(1s)
  tab.click("Let him escape again")
  expect not tab.is_visible("Monday's report")
  expect ledger(tab).jar == 500 and tab.count(css(".earned")) == 0
  expect tab.has_text(role(:status), "Gerald is asleep")
}

test "the report interrupts a pour, and doesn't come back once it's closed" with test_tabs {
  set_time_limit(5m)
  tab = open_piano()
  lure_home(tab)
  tab.focus(css("canvas"))
  tab.key_down("space")
  expect becomes_true(4s, () => tab.is_visible("Monday's report"))
  tab.key_repeat("space")
  tab.key_up("space")
  wait(1s)
  tab.click("Keep pouring")

  before = ledger(tab)
  wait(1s)
  expect ledger(tab) == before and before.bowl > 0
  expect not tab.is_visible("Monday's report")
}

// Where the buttons appear, in pixels from the piano's top left corner.
table Button   | label: Str             | left: F64 | top: F64 {
  escape_again | "Let him escape again" | 400.0     | 441.0
  keep_pouring | "Keep pouring"         | 545.0     | 441.0
  next_day     | "On to Tuesday"        | 650.0     | 441.0
}

fn is_in_its_place(tab: BrowserTab, button: Button) -> Bool {
  piano = tab.bounding_box(css("canvas"))
  place = BoundingBox { x: piano.x + button.left, y: piano.y + button.top, width: 1.0, height: 1.0 }
  tab.bounding_box(button.label).overlaps(place)
}

fn is_open(tab: BrowserTab) -> Bool { tab.is_visible(css(".report")) }

// The report opens three seconds after this.
fn just_home() -> BrowserTab {
  tab = open_piano()
  lure_home(tab)
  tab
}

fn click_and_wait(tab: BrowserTab) {
  tab.pointer_down()
  wait(50ms)
  tab.pointer_up()
  wait(200ms)
}

test "clicks that run on into the report don't throw it away, but one after a rest does"
    with test_tabs {
  set_time_limit(5m)
  tab = just_home()
  (stars, bowl) = (tab.texts(css(".earned")), ledger(tab).bowl)
  tab.point_at(css("canvas"), Button.escape_again.left, Button.escape_again.top)
  while not is_open(tab) { click_and_wait(tab) }
  expect is_in_its_place(tab, :escape_again)
  for _ in 0..12 { click_and_wait(tab) }
  expect is_open(tab)
  expect (tab.texts(css(".earned")), ledger(tab).bowl) == (stars, bowl)

  wait(1500ms)
  click_and_wait(tab)
  expect not is_open(tab) and ledger(tab).jar == 500
}

test "a press that's held into the report doesn't close it, but Escape does at once"
    with test_tabs {
  set_time_limit(5m)
  tab = just_home()
  tab.point_at(css("canvas"), Button.keep_pouring.left, Button.keep_pouring.top)
  tab.pointer_down()
  expect becomes_true(4s, () => is_open(tab))
  expect is_in_its_place(tab, :keep_pouring)
  wait(2s)
  tab.pointer_up()
  expect is_open(tab)
  click_and_wait(tab)
  expect is_open(tab)

  tab.press("escape")
  expect not is_open(tab) and ledger(tab).bowl > 0
}

type Hand = mouse | finger

fn Hand.press(self, tab: BrowserTab, target: Str) {
  match self {
    :mouse => {
      tab.point_at(target, 10.0, 10.0)
      tab.pointer_down()
    }
    :finger => tab.finger_down(target, 10.0, 10.0)
  }
}

fn Hand.lift(self, tab: BrowserTab) {
  if self == :mouse { tab.pointer_up() } else { tab.finger_up() }
}

fn ready_buttons(tab: BrowserTab) -> Int {
  expect is_open(tab)
  tab.count(css(".report button:not([aria-disabled=true])"))
}

fn expect_ready_in_a_second(tab: BrowserTab) {
  wait(990ms)
  expect ready_buttons(tab) == 0
  wait(20ms)
  expect ready_buttons(tab) == 3
}

// Getting him home is slow, so one report takes a long run of drawn presses.
test "no run of presses closes the report until there's a second's rest" with test_tabs {
  set_time_limit(5m)
  tab = just_home()
  Hand.mouse.press(tab, css("canvas"))
  expect becomes_true(4s, () => is_open(tab))
  Hand.mouse.lift(tab)

  targets = [css(".report .primary"), "Keep pouring", "On to Tuesday", css(".report h2")]
  var dice = random.new(1)
  for _ in 0..30 {
    wait([0ms, 10ms, 250ms, 990ms][dice.below(4)])
    hand = Hand.all[dice.below(2)]
    hand.press(tab, targets[dice.below(4)])
    wait([0ms, 0ms, 50ms, 1100ms][dice.below(4)])
    hand.lift(tab)
    expect ready_buttons(tab) == 0

    // If a press moved the focus, Enter or the space bar could finish what it began.
    expect tab.is_focused(css(".report h2"))
  }

  expect_ready_in_a_second(tab)
  Hand.mouse.press(tab, css(".report h2"))
  expect ready_buttons(tab) == 3
  Hand.mouse.lift(tab)
  Hand.finger.press(tab, "Keep pouring")
  Hand.finger.lift(tab)
  expect not is_open(tab) and ledger(tab).bowl > 0
}

test "the second starts when the last pointer goes, wherever it was put down" with test_tabs {
  set_time_limit(5m)
  tab = just_home()
  last = each(Hand.mouse, :finger)

  // The mouse is in the window's margin.
  Hand.mouse.press(tab, css("html"))
  Hand.finger.press(tab, css("canvas"))
  tab.finger_down(css("canvas"), 300.0, 100.0, finger: 2)
  expect becomes_true(4s, () => is_open(tab))
  tab.finger_up(finger: 2)
  if last == :mouse { tab.cancel_touch() } else { tab.pointer_up() }
  wait(1500ms)
  expect ready_buttons(tab) == 0
  last.lift(tab)
  expect_ready_in_a_second(tab)
}

test "a finger that was down when the tab was hidden doesn't hold up the report" with test_tabs {
  set_time_limit(5m)
  tab = just_home()
  Hand.finger.press(tab, css("canvas"))
  tab.hide()
  tab.show()
  expect becomes_true(4s, () => is_open(tab))
  wait(1s)
  expect ready_buttons(tab) == 3
}

test "Tab and Enter don't wait for the second, and each report has its own" with test_tabs {
  set_time_limit(5m)
  tab = just_home()
  expect becomes_true(4s, () => is_open(tab))
  expect ready_buttons(tab) == 0
  wait(1s)
  expect ready_buttons(tab) == 3
  tab.click("Let him escape again")

  lure_home(tab)
  expect becomes_true(4s, () => is_open(tab))
  tab.press("tab")
  expect tab.is_focused("Let him escape again") and ready_buttons(tab) == 0
  tab.press("enter")
  expect not is_open(tab) and ledger(tab).jar == 500
}

// A test's finger can't be aimed at the piano once the report covers it.
fn tap_and_wait(tab: BrowserTab, button: Button) {
  if is_open(tab) {
    Hand.finger.press(tab, button.label)
  } else {
    tab.finger_down(css("canvas"), button.left, button.top)
  }

  wait(50ms)
  tab.finger_up()
  wait(200ms)
}

test "taps that run on into the report don't start the next day, but one after a rest does"
    with test_tabs {
  set_time_limit(5m)
  tab = just_home()
  while not is_open(tab) { tap_and_wait(tab, :next_day) }
  expect is_in_its_place(tab, :next_day)
  for _ in 0..12 { tap_and_wait(tab, :next_day) }
  expect is_open(tab) and job_of(tab).starts_with("Monday")

  wait(1500ms)
  tap_and_wait(tab, :next_day)
  expect not is_open(tab) and ledger(tab).jar == 500 and tab.count(css(".earned")) == 0
  expect job_of(tab).starts_with("Tuesday") and job_of(tab).ends_with("0 of 5 times, latched")
}

test "Wednesday's report shows whole on the smallest phone, and escaping again keeps the day"
    with test_tabs {
  set_time_limit(8m)
  tab = open_piano()
  tab.set_frame_rate(15)
  choose_day(tab, "Wednesday")
  spread(tab, "Chalk", 17, 132, 1m, () => job_of(tab).contains("unlatched"))
  tab.click("Sweep up")
  lure_home(tab)
  tab.resize(568, 320)
  expect becomes_true(4s, () => tab.is_visible("Wednesday's report"))
  wait(1s)
  expect tab.texts(css(".report button"))
    == ["Let him escape again", "Keep pouring", "On to Thursday"]
  for box in tab.bounding_boxes(css(".report, .report :is(h2, dd, button)")) {
    expect box.x >= 0.0
      and box.y >= 0.0
      and box.x + box.width <= 568.0
      and box.y + box.height <= 320.0
  }

  tab.click("Let him escape again")
  expect job_of(tab).ends_with("0 of 12 notes, latched")
}

test "Friday's report has only two buttons" with test_tabs {
  set_time_limit(8m)
  tab = open_piano()
  tab.set_frame_rate(15)
  choose_day(tab, "Friday")
  pour(tab, "Seeds", 4.0, 5500ms)
  expect becomes_true(8s, () => ledger(tab).loose == 0)
  for x in [37.0, 62.0, 82.0, 102.0, 127.5] { pour(tab, "Seeds", x, 0s) }
  expect becomes_true(60s, () => tab.has_text(role(:status), "pinch of chalk"))
  wait(2s)
  pour(tab, "Chalk", 122.5, 100ms)
  expect becomes_true(15s, () => tab.is_visible("Friday's report"))
  expect job_of(tab).ends_with("18 of 18 hammers hit, unlatched")
  expect tab.texts(css(".report button")) == ["Let him escape again", "Keep pouring"]
}

test "a finger that's held on Pause as the report opens doesn't pause the game" with test_tabs {
  set_time_limit(5m)
  tab = just_home()
  tab.finger_down("Pause", 15.0, 15.0)
  expect becomes_true(4s, () => is_open(tab))
  tab.finger_up()
  tab.press("escape")
  expect tab.attribute("Pause", "aria-pressed") == "false"
}
