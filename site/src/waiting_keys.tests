// The first keys of a visit, which are played while the browser is starting the sound. Tuesday's
// tune leaves the top three hammers alone, so all their strikes are the player's.
import random
import test_tabs { BrowserTab, open_blank_tab, wait }
import ./helpers { job_of, on_keys, slide_finger, top_keys_heard, touch, x_of }
import ./rules/layout { Key }
import ./speaker { Speaker }

// This starts a while after it's first switched on.
shared type SlowSpeaker { delay: Duration, starts_at: Moment? = none }

SlowSpeaker is Speaker {
  fn switch_on(edit self) { @starts_at = @starts_at else (Clock.now() + @delay) }
  fn is_starting(self) -> Bool { @starts_at is some(start) and Clock.now() < start }
  fn strike(self, _key: Key, _clearness: F64) {}
  fn damp(self) {}
}

data Strike { key: Int, ms: Int, is_heard: Bool }
data Visit { tab: BrowserTab, ms: Int = 0, strikes: List<Strike> = [] }

fn open_on_tuesday() -> Visit {
  tab = open_blank_tab()
  tab.resize(667, 375)
  tab.store(:local, "chart", `{"stars":[1,0,0,0,0]}`)
  tab.visit("/")
  tab.set_frame_rate(20)
  wait(100ms)
  Visit { tab }
}

// Waits a frame at a time, and notes when each hammer strikes.
fn Visit.listen(edit self, ms: Int) {
  for _ in 0..ms / 50 {
    wait(50ms)
    @ms += 50
    keys = top_keys_heard()
    for key in keys[@strikes.size..] {
      @strikes.push(Strike { key, ms: @ms, is_heard: not Speaker.is_starting() })
    }
  }
}

fn Visit.keys(self) -> List<Int> { @strikes.map(strike => strike.key) }

fn Visit.gaps(self) -> List<Int> {
  List.filled_by(@strikes.size - 1, at => @strikes[at + 1].ms - @strikes[at].ms)
}

test "a visit's first slide strikes its keys one by one, and a chord still counts"
    with test_tabs, Speaker = SlowSpeaker { delay: 450ms } {
  set_time_limit(2m)
  var visit = open_on_tuesday()
  touch(visit.tab, 1, x_of(21), on_keys)
  for key in 21..=23 {
    slide_finger(visit.tab, 1, x_of(key), on_keys)
    visit.listen(150)
  }

  visit.tab.finger_up()
  visit.listen(1000)
  expect visit.keys() == [21, 22, 23] and visit.gaps() == [150, 150]
  expect visit.strikes.all(strike => strike.is_heard) and job_of(visit.tab).contains("0 of 5")

  for key in 21..=23 { touch(visit.tab, key - 20, x_of(key), on_keys) }
  visit.listen(100)
  expect job_of(visit.tab).contains("1 of 5")
}

test "a quick tap is heard, though it's the visit's first touch"
    with test_tabs, Speaker = SlowSpeaker { delay: 200ms } {
  var visit = open_on_tuesday()
  touch(visit.tab, 1, x_of(23), on_keys)
  visit.listen(100)
  visit.tab.finger_up()
  visit.listen(300)
  expect visit.keys() == [23] and visit.strikes[0].is_heard
}

test "starting over drops the keys that are still waiting"
    with test_tabs, Speaker = SlowSpeaker { delay: 300ms } {
  var visit = open_on_tuesday()
  touch(visit.tab, 1, x_of(23), on_keys)
  visit.tab.finger_up()
  visit.listen(100)
  visit.tab.click("Start over")
  visit.listen(700)
  expect visit.keys().is_empty()
}

// The last of these speakers doesn't start in time at all.
test "the first keys keep their order and their spacing, however long the sound takes"
    with test_tabs, Speaker = SlowSpeaker { delay: each(100ms, 300ms, 500ms, 1m) } {
  set_time_limit(5m)
  var visit = open_on_tuesday(), dice = random.new(each(1, 2, 3))
  var keys = List<Int>(), pauses = List<Int>(), were_starting = List<Bool>()
  for turn in 0..6 {
    if turn > 0 {
      pauses.push([50, 150, 300, 550][dice.below(4)])
      visit.listen(pauses[turn - 1])
      were_starting.push(Speaker.is_starting())
    }

    keys.push(21 + turn % 3)
    touch(visit.tab, 1, x_of(keys[turn]), on_keys)
    visit.tab.finger_up()
  }

  // Half a second's wait, and then the hammer's swing.
  visit.listen(1100)
  expect visit.keys() == keys and visit.strikes[0].ms <= 650

  // Once the sound has started, they may catch up by an eighth, to the nearest frame.
  for at, gap in visit.gaps() {
    gain = if were_starting[at] { 0 } else { (pauses[at] / 8).ceil_div(50) * 50 }
    expect gap > 0 and pauses[at] - gain <= gap <= pauses[at]
  }

  // After that rest, a key doesn't wait.
  touch(visit.tab, 1, x_of(21), on_keys)
  visit.listen(100)
  expect visit.keys() == keys + [21]
}
