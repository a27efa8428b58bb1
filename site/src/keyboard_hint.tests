import test_tabs { css, role }
import ./helpers { choose_day, ledger, open_piano }

with test_tabs

test "a player who tabs to the piano is shown how to pour, until they have" {
  tab = open_piano()
  tab.press("tab")
  expect tab.texts(role(:status))
    == ["The arrow keys move the jar, the space bar pours, and Enter plays the key below."]
  tab.press("tab")
  expect tab.has_text(role(:status), "Gerald is asleep")
  tab.press("shift+tab")
  tab.press("space")
  expect ledger(tab).jar < 500 and tab.has_text(role(:status), "Gerald")
}

test "a right click brings up no hint, but tabbing back to the piano does" {
  tab = open_piano()
  tab.right_click(css("canvas"))
  expect tab.is_focused(css("canvas")) and tab.has_text(role(:status), "Gerald is asleep")
  tab.hide()
  tab.show()
  expect tab.has_text(role(:status), "Gerald is asleep")
  tab.press("tab")
  tab.press("shift+tab")
  expect tab.has_text(role(:status), "The arrow keys")
}

test "the hint for keyboard players fits between the job and the piano on any screen" {
  set_time_limit(3m)
  tab = open_piano()
  choose_day(tab, each("Monday", "Tuesday", "Friday"))
  tab.focus(css("canvas"))
  expect tab.has_text(role(:status), "Enter plays")
  for (width, height) in [(568, 320), (667, 375), (320, 568), (640, 500), (1280, 800)] {
    tab.resize(width, height)
    hint = tab.bounding_box(role(:status))
    expect hint.y >= 0.0 and hint.x + hint.width <= F64(width)
    expect not tab.bounding_boxes(css(".job, canvas, .week")).any(box => box.overlaps(hint))
  }
}
