import test_tabs { becomes_true, css, role, wait }
import ./helpers { ledger, lure_home, open_piano, pour }

test "each subject gives its own figure" {
  tally = Tally {
    ticks_at_large: 4530,
    flings: 7,
    terrible_chords: 1,
    muffled_notes: 12,
    silenced_notes: 3,
    biggest_sneeze: 88,
  }

  expect subjects_of(tally).map(((_, remark)) => remark) == [
    "75 seconds late",
    "Catapulted 7 times",
    "1 terrible chord",
    "12 notes muffled, 3 sat on",
    "88 seeds in one sneeze",
    "Wounded",
  ]
}

test "the report comes when he's home, and he can then escape again" with test_tabs {
  set_time_limit(5m)
  tab = open_piano()
  for _ in 0..3 { pour(tab, "Seeds", 7.0, 0s) }
  wait(1s)
  pour(tab, "Chalk", 7.0, 0s)
  wait(2s)
  tab.click("Sweep up")
  lure_home(tab)
  expect becomes_true(4s, () => tab.is_visible("Gerald's school report"))
  expect tab.texts(css(".report dd"))[2..5]
    == ["0 terrible chords", "0 notes muffled, 0 sat on", "3 seeds in one sneeze"]
  expect tab.texts(css(".report p")) == ["Home, unhurt, with 2 of 6 gold stars."]

  tab.click("Let him escape again")
  expect not tab.is_visible("Gerald's school report")
  expect ledger(tab).jar == 500 and tab.count(css(".earned")) == 0
  expect tab.has_text(role(:status), "Gerald is asleep")
}

test "the report interrupts a pour, and doesn't come back once it's closed" with test_tabs {
  set_time_limit(5m)
  tab = open_piano()
  lure_home(tab)
  tab.focus(css("canvas"))
  tab.key_down("space")
  expect becomes_true(4s, () => tab.is_visible("Gerald's school report"))
  tab.key_repeat("space")
  tab.key_up("space")
  tab.click("Keep pouring")

  before = ledger(tab)
  wait(1s)
  expect ledger(tab) == before and before.bowl > 0
  expect not tab.is_visible("Gerald's school report")
}
