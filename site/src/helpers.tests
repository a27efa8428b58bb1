// Steps that the page tests share. Places are in the rules' tiles, with y up from the hammers.
import test_tabs { BrowserTab, TestColor, css }

fn pixel_of(tab: BrowserTab, x: F64, y: F64) -> (F64, F64) {
  scale = tab.bounding_box(css("canvas")).width / 168.0
  ((x + 2.0) * scale, (58.0 - y) * scale)
}

pub fn color_at(tab: BrowserTab, x: F64, y: F64) -> TestColor {
  (left, top) = pixel_of(tab, x, y)
  tab.color_at(css("canvas"), left, top)
}

// The keys whose hammers are drawn with their felt against the string. The sky there has little
// red, and the sun has little blue.
pub fn striking_keys(tab: BrowserTab) -> List<Int> {
  List.filled_by(24, key => Int(key)).filter(key => {
    color = color_at(tab, 15.7 + 5.0 * F64(key), 4.6)
    color.r > 215 and color.g > 200 and color.b > 160
  })
}
