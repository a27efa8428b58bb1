import test_tabs { becomes_true, css, wait }
import ./helpers { choose_day, job_of, ledger, open_piano, pour, spread }

with test_tabs

test "choosing a day drops the game, and shows that day's job" {
  set_time_limit(3m)
  tab = open_piano()
  for (day, job) in [
    ("Friday", "Have him sneeze 100 seeds toward the bass. 0 of 18 hammers hit, latched"),
    ("Thursday", "Sit him on the 15th hammer with 100 seeds. 0 of 5 seconds, latched"),
    ("Wednesday", "Muffle 12 notes in a row. 0 of 12 notes, latched"),
    ("Tuesday", "Make the top three hammers strike together. 0 of 5 times, latched"),
    ("Monday", "Lure him home to his cage"),
    ("Monday", "Lure him home to his cage"),
  ] {
    pour(tab, "Seeds", 7.0, 300ms)
    tab.click("Pause")
    choose_day(tab, day)
    expect job_of(tab) == "{day}: {job}" and tab.has_text(css("[aria-current=true]"), day[..3])
    expect ledger(tab).jar == 500 and tab.attribute("Pause", "aria-pressed") == "false"
  }
}

test "a day can be chosen by keyboard, and Start over keeps it" {
  tab = open_piano()
  tab.focus("Start over")
  for _ in 0..3 { tab.press("tab") }
  expect job_of(tab).starts_with("Monday")
  tab.press("enter")
  expect job_of(tab).starts_with("Wednesday")
  tab.click("Start over")
  expect job_of(tab).starts_with("Wednesday")
}

test "Tuesday's progress counts up to 5, through a sweep" {
  set_time_limit(3m)
  tab = open_piano()
  choose_day(tab, "Tuesday")
  spread(tab, "Honey", 87, 132, 20s, () => job_of(tab).contains("3 of 5"))
  tab.click("Sweep up")
  wait(2s)
  expect job_of(tab).ends_with("3 of 5 times, latched")
  spread(tab, "Honey", 87, 132, 20s, () => job_of(tab).contains("unlatched"))
  expect job_of(tab).ends_with("5 of 5 times, unlatched")
}

test "Thursday's seconds don't run on through a pause" {
  set_time_limit(5m)
  tab = open_piano()
  tab.set_frame_rate(15)
  choose_day(tab, "Thursday")
  pour(tab, "Seeds", 4.0, 5500ms)
  expect becomes_true(8s, () => ledger(tab).loose == 0)
  for x in [37.0, 62.0, 87.5] { pour(tab, "Seeds", x, 0s) }
  expect becomes_true(40s, () => job_of(tab).contains("4 of 5 seconds"))
  tab.click("Pause")
  tab.set_frame_rate(1)
  wait(1m)
  tab.set_frame_rate(15)
  tab.click("Pause")
  wait(600ms)
  expect job_of(tab).ends_with("4 of 5 seconds, latched")
  wait(500ms)
  expect job_of(tab).ends_with("5 of 5 seconds, unlatched")
}

test "the job, the advice and the piano show together, apart from each other, on any phone" {
  set_time_limit(3m)
  tab = open_piano()
  choose_day(tab, each("Tuesday", "Wednesday", "Thursday", "Friday"))
  for (width, height) in [(568, 320), (667, 375), (844, 390), (320, 568), (640, 500), (1280, 800)] {
    tab.resize(width, height)
    boxes = tab.bounding_boxes(css(".job, [role=status], canvas, .week, .controls [role=group]"))
    for at, box in boxes {
      expect box.x >= 0.0 and box.x + box.width <= F64(width)
      expect box.y >= 0.0 and box.y + box.height <= F64(height)
      expect not boxes[..at].any(other => other.overlaps(box))
    }
  }
}
