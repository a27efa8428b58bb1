// Steps that the page tests share. Places are in the rules' tiles, with y up from the hammers.
import test_tabs { BrowserTab, TestColor, becomes_true, css, open_tab, wait }

// Twenty frames a second is enough for the piano to keep time, and is quicker to test.
pub fn open_piano() -> BrowserTab {
  tab = open_tab("/")
  tab.set_frame_rate(20)
  tab
}

fn pixel_of(tab: BrowserTab, x: F64, y: F64) -> (F64, F64) {
  scale = tab.bounding_box(css("canvas")).width / 168.0
  ((x + 2.0) * scale, (58.0 - y) * scale)
}

pub fn color_at(tab: BrowserTab, x: F64, y: F64) -> TestColor {
  (left, top) = pixel_of(tab, x, y)
  tab.color_at(css("canvas"), left, top)
}

// The keys whose hammers are drawn with their felt against the string. The sky there has little
// red, and the sun has little blue.
pub fn striking_keys(tab: BrowserTab) -> List<Int> {
  List.filled_by(24, key => Int(key)).filter(key => {
    color = color_at(tab, 17.5 + 5.0 * F64(key), 4.5)
    color.r > 215 and color.g > 200 and color.b > 160
  })
}

pub fn point_at(tab: BrowserTab, x: F64, y: F64) {
  (left, top) = pixel_of(tab, x, y)
  tab.point_at(css("canvas"), left, top)
}

pub fn pour(tab: BrowserTab, jar: Str, x: F64, time: Duration) {
  tab.click(jar)
  point_at(tab, x, 8.0)
  tab.pointer_down()
  wait(time)
  tab.pointer_up()
  point_at(tab, x, 50.0)
}

pub data Ledger { jar: Int, loose: Int, cheeks: Int, bowl: Int }

// Each reading also checks that the page accounts for every seed.
pub fn ledger(tab: BrowserTab) -> Ledger {
  counts = tab.texts(css(".ledger dd")).filter_map(text => text.to_int())
  expect counts.sum() == 500
  Ledger { jar: counts[0], loose: counts[1], cheeks: counts[2], bowl: counts[3] }
}

// Lays a trail of five seeds to the cage, and waits for him to follow it.
pub fn lure_home(tab: BrowserTab) {
  for x in [37.0, 62.0, 82.0, 102.0, 133.0] { pour(tab, "Seeds", x, 0s) }
  expect becomes_true(60s, () => ledger(tab).bowl > 0)
}
