// Tuesday's advice, as the status line shows it. rules/commentary.tests has the rest.
import test_tabs { BrowserTab, becomes_true, role, wait }
import ./helpers { choose_day, job_of, open_piano, point_at }

with test_tabs

const spread_honey = "Spread honey over the marked hammers, and the ones just below them."
const sweep_first = "Honey would spill off that heap. Sweep up first."

// Holds a jar still, and returns each line that the status changes to until a second afterward.
fn lines_over_pour(tab: BrowserTab, jar: Str, x: F64, time: Duration) -> List<Text> {
  var lines = tab.texts(role(:status))
  tab.click(jar)
  point_at(tab, x, 30.0)
  tab.pointer_down()
  for frame in 0..(time + 1s).ms() / 50 {
    if frame == time.ms() / 50 { tab.pointer_up() }
    wait(50ms)
    line = tab.texts(role(:status))[0]
    if lines.last() != line { lines.push(line) }
  }

  lines
}

test "honey that's held still over a marked hammer does the job, and never brings a sweep" {
  set_time_limit(5m)
  tab = open_piano()
  choose_day(tab, "Tuesday")
  expect lines_over_pour(tab, "Honey", 127.5, 6s) == [spread_honey]
  expect becomes_true(33s, () => job_of(tab).contains("unlatched"))
  tab.click("Start over")
  expect not lines_over_pour(tab, "Honey", 132.5, 15s).has(sweep_first)
}

test "chalk that's held still over a marked hammer changes the line once, until it's swept up" {
  set_time_limit(3m)
  tab = open_piano()
  choose_day(tab, "Tuesday")
  expect lines_over_pour(tab, "Chalk", 127.5, 6s) == [spread_honey, sweep_first]
  wait(4s)
  expect tab.texts(role(:status)) == [sweep_first]
  tab.click("Sweep up")
  expect tab.texts(role(:status)) == [spread_honey]
}
