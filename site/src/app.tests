import test_tabs { BrowserTab, becomes_true, css, open_tab, role, wait }
import ./helpers {
  choose_day, chosen_jar, color_at, is_pressed, job_of, ledger, lure_home, open_piano, point_at,
  pour, resting_heads, striking_keys,
}

with test_tabs

test "the page shows the inside of the piano" {
  tab = open_tab("/")
  wait(100ms)
  expect tab.title() == "Hamster in the School Piano"
  expect tab.has_text(role(:status), "Gerald is asleep")
  sky = color_at(tab, 6.0, 30.0)
  expect sky.b > sky.r + 50
}

test "the hammers are drawn playing the tune" {
  set_time_limit(2m)
  heads = resting_heads()
  tab = open_tab("/")
  wait(110ms)
  expect striking_keys(tab, heads) == [0, 14]
  wait(300ms)
  expect striking_keys(tab, heads).is_empty()
  wait(233ms)
  expect striking_keys(tab, heads) == [9, 11, 16]
}

test "he's drawn in his bed until seeds lure him out, and the page counts what he eats" {
  set_time_limit(2m)
  tab = open_piano()
  wait(500ms)
  expect color_at(tab, 4.0, 6.0).r > 130
  pour(tab, "Seeds", 36.0, 0s)
  wait(8s)
  expect color_at(tab, 4.0, 6.0).r < 100
  expect (ledger(tab).loose, ledger(tab).cheeks) == (0, 1)
}

test "a trail of seeds leads him home, where they end up in his bowl" {
  set_time_limit(3m)
  tab = open_piano()
  lure_home(tab)
  expect tab.has_text(role(:status), "Gerald is home")
  expect (ledger(tab).jar, ledger(tab).cheeks) == (495, 0)
}

test "a pour stays fresh through a minute's pause, and then draws him away from his sneeze" {
  set_time_limit(8m)
  tab = open_piano()
  tab.set_frame_rate(15)
  for _ in 0..2 {
    pour(tab, "Seeds", 4.0, 3300ms)
    expect becomes_true(5s, () => ledger(tab).loose == 0)
  }

  for x in [28.0, 48.0, 68.0, 84.0] {
    pour(tab, "Seeds", x, 0s)
    expect becomes_true(15s, () => ledger(tab).loose == 0)
  }

  while ledger(tab).jar > 360 { pour(tab, "Seeds", 80.0, 0s) }
  expect becomes_true(3s, () => ledger(tab).cheeks == 140)
  pour(tab, "Chalk", 80.0, 0s)
  wait(5s)
  expect tab.has_text(role(:status), "stale seeds")

  // He has sneezed toward the bass, and is about five hammers short of this.
  pour(tab, "Seeds", 102.0, 500ms)
  tab.click("Pause")
  before = ledger(tab)
  tab.set_frame_rate(1)
  wait(1m)
  expect ledger(tab) == before and color_at(tab, 94.0, 7.0).r < 130

  tab.set_frame_rate(15)
  tab.click("Pause")
  wait(2s)
  expect ledger(tab) == before and tab.has_text(role(:status), "follows his nose")
  expect becomes_true(7s, () => ledger(tab).cheeks > before.cheeks)
  expect color_at(tab, 94.0, 7.0).r > 200
}

test "starting over puts every seed back, even while the piano is paused" {
  tab = open_piano()
  pour(tab, "Seeds", 7.0, 1s)
  tab.click("Pause")
  expect tab.texts(role(:status)) == ["Assembly is paused."] and ledger(tab).cheeks > 0
  tab.click("Start over")
  expect ledger(tab).jar == 500
  expect tab.has_text(role(:status), "Gerald is asleep")
}

// It's just above the jar's mouth, and this is a strip of it that's clear of its words.
fn shows_pouring_bubble(tab: BrowserTab, x: F64, y: F64) -> Bool {
  wait(100ms)
  [-8.0, 8.0].all(aside => color_at(tab, x + aside, y + 7.4).r == 255)
}

test "a new game ends a pause, but keeps the jar and the silence, and brings no bubble back" {
  set_time_limit(2m)
  tab = open_piano()
  point_at(tab, 70.0, 30.0)
  expect shows_pouring_bubble(tab, 70.0, 30.0)
  pour(tab, "Seeds", 70.0, 0s)
  for button in ["Honey", "Sound", "Pause"] { tab.click(button) }
  expect ledger(tab).jar == 499
  tab.click("Sweep up")
  expect ledger(tab).jar == 500 and tab.texts(role(:status)) == ["Assembly is paused."]

  for button in ["Start over", "Thursday, not home yet"] {
    tab.click(button)
    expect not is_pressed(tab, "Pause") and not tab.has_text(role(:status), "paused")
    expect chosen_jar(tab) == "Honey" and not is_pressed(tab, "Sound")
    point_at(tab, 70.0, 30.0)
    expect not shows_pouring_bubble(tab, 70.0, 30.0)
  }
}

test "the whole piano and its buttons fit in the window, on a laptop or a phone" {
  tab = open_piano()
  for (width, height) in [(1280, 800), (1366, 640), (844, 390), (360, 700)] {
    tab.resize(width, height)
    expect not tab.overflows_horizontally(css("html"))
    for box in tab.bounding_boxes(css("canvas, button")) {
      expect box.y + box.height <= F64(height)
    }
  }
}

test "holding down P pauses just once" {
  tab = open_piano()
  tab.key_down("p")
  tab.key_repeat("p")
  tab.key_up("p")
  expect tab.texts(role(:status)) == ["Assembly is paused."]
}

test "every seed is accounted for after pressing things at random" {
  set_time_limit(5m)
  tab = open_piano()
  tab.set_frame_rate(2)
  tab.run_random_steps(30)
  _ = ledger(tab)
}

test "a button that has shrunk to its icon says what it is when it's pointed at" {
  tab = open_piano()
  tab.resize(900, 600)
  tab.hover("Pause")
  wait(500ms)
  expect tab.has_text(role(:tooltip), "Pause")
}

const spread_honey = "Spread honey over the marked hammers, and the ones just below them."
const sweep_first = "Honey would spill off that heap. Sweep up first."

// Holds a jar still, and returns each line that the status changes to until a second afterward.
fn lines_over_pour(tab: BrowserTab, jar: Str, x: F64, time: Duration) -> List<Text> {
  var lines = tab.texts(role(:status))
  tab.click(jar)
  point_at(tab, x, 30.0)
  tab.pointer_down()
  for frame in 0..(time + 1s).ms() / 50 {
    if frame == time.ms() / 50 { tab.pointer_up() }
    wait(50ms)
    line = tab.texts(role(:status))[0]
    if lines.last() != line { lines.push(line) }
  }

  lines
}

test "honey that's held still over a marked hammer does the job, and never brings a sweep" {
  set_time_limit(5m)
  tab = open_piano()
  choose_day(tab, "Tuesday")
  expect lines_over_pour(tab, "Honey", 127.5, 6s) == [spread_honey]
  expect becomes_true(33s, () => job_of(tab).contains("unlatched"))
  tab.click("Start over")
  expect not lines_over_pour(tab, "Honey", 132.5, 15s).has(sweep_first)
}

test "chalk that's held still over a marked hammer changes the line once, until it's swept up" {
  set_time_limit(3m)
  tab = open_piano()
  choose_day(tab, "Tuesday")
  expect lines_over_pour(tab, "Chalk", 127.5, 6s) == [spread_honey, sweep_first]
  wait(4s)
  expect tab.texts(role(:status)) == [sweep_first]
  tab.click("Sweep up")
  expect tab.texts(role(:status)) == [spread_honey]
}

fn is_asleep(tab: BrowserTab) -> Bool { tab.has_text(role(:status), "Gerald is asleep") }

test "a seed that's swept out of the air keeps him up for 12 seconds, if he was asleep or awake" {
  set_time_limit(5m)
  tab = open_piano()
  pour(tab, "Seeds", 7.0, 0s)
  expect becomes_true(2s, () => ledger(tab).cheeks == 1)
  has_dozed_off = each(true, false)
  wait(if has_dozed_off { 13s } else { 10s })
  expect is_asleep(tab) == has_dozed_off

  point_at(tab, 7.0, 52.0)
  tab.pointer_down()
  tab.pointer_up()
  wait(400ms)
  tab.press("s")
  wait(11500ms)
  expect not is_asleep(tab)
  wait(1s)
  expect is_asleep(tab) and ledger(tab).cheeks == 1
}
