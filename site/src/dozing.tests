// His wait for sleep, as the page shows it. rules/sleep.tests counts it to the tick.
import test_tabs { BrowserTab, becomes_true, role, wait }
import ./helpers { ledger, open_piano, point_at, pour }

with test_tabs

fn is_asleep(tab: BrowserTab) -> Bool { tab.has_text(role(:status), "Gerald is asleep") }

test "a seed that's swept out of the air keeps him up for 12 seconds, if he was asleep or awake" {
  set_time_limit(5m)
  tab = open_piano()
  pour(tab, "Seeds", 7.0, 0s)
  expect becomes_true(2s, () => ledger(tab).cheeks == 1)
  has_dozed_off = each(true, false)
  wait(if has_dozed_off { 13s } else { 10s })
  expect is_asleep(tab) == has_dozed_off

  point_at(tab, 7.0, 52.0)
  tab.pointer_down()
  tab.pointer_up()
  wait(400ms)
  tab.press("s")
  wait(11500ms)
  expect not is_asleep(tab)
  wait(1s)
  expect is_asleep(tab) and ledger(tab).cheeks == 1
}
