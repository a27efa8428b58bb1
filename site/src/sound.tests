import test_tabs { wait }
import ./helpers { ledger, open_piano, pour, striking_keys }
import ./rules/layout { Key }

type Silence {}

Silence is Speaker {
  fn switch_on(self) {}
  fn strike(self, _key: Key, _clearness: F64) {}
  fn damp(self) {}
}

with test_tabs, Speaker = Silence {}

fn keys_heard() -> List<Int> { Speaker.strike.calls.map(call => Int(call.args.key)) }

fn keys_heard_in(time: Duration) -> List<Int> {
  before = keys_heard().size
  wait(time)
  keys_heard()[before..]
}

test "the piano is silent until the first pour, and then plays its tune" {
  tab = open_piano()
  expect keys_heard_in(1400ms).is_empty()
  pour(tab, "Seeds", 102.0, 0s)
  expect keys_heard_in(1s) == [0, 21, 9, 11]
}

test "sound that has been turned off stays off, even after a pour" {
  tab = open_piano()
  tab.click("Sound")
  expect keys_heard_in(300ms) == [0, 14]
  tab.click("Sound")
  expect Speaker.damp.calls.size == 1
  pour(tab, "Seeds", 102.0, 0s)
  expect keys_heard_in(1s).is_empty()
  expect tab.attribute("Sound", "aria-pressed") == "false"
  tab.press("m")
  expect keys_heard_in(500ms) == [0, 21]
}

test "chalk muffles only the note that it lies under" {
  tab = open_piano()
  pour(tab, "Chalk", 128.0, 400ms)
  wait(3s)
  expect Speaker.strike.calls
      .filter(call => call.args.clearness < 0.3)
      .map(call => Int(call.args.key))
    == [22]
}

test "all through a sneeze on a slow screen, each note's hammer is drawn striking" {
  set_time_limit(3m)
  tab = open_piano()
  pour(tab, "Seeds", 7.0, 1500ms)
  wait(3s)
  expect ledger(tab).cheeks > 24
  pour(tab, "Chalk", 7.0, 0s)
  wait(1100ms)

  tab.set_frame_rate(5)
  var run = List<Int>()
  for _ in 0..28 {
    heard = keys_heard_in(200ms)
    drawn = striking_keys(tab)
    expect heard.all(key => drawn.has(key))
    run.append(heard)
  }

  expect Set.of(run).size == 24
}

test "pausing stops the notes, and pouring starts them again" {
  tab = open_piano()
  tab.click("Sound")
  wait(300ms)
  tab.click("Pause")
  expect keys_heard_in(2s).is_empty()
  pour(tab, "Seeds", 102.0, 0s)
  expect tab.attribute("Pause", "aria-pressed") == "false"
  expect keys_heard_in(500ms) == [9, 11, 16]
}
