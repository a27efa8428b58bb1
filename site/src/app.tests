import test_tabs { css, open_tab }

with test_tabs

test "the page shows the inside of the piano" {
  tab = open_tab("/")
  expect tab.title() == "Hamster in the School Piano"
  sky = tab.color_at(css("canvas"), 60.0, 200.0)
  expect sky.b > sky.r + 50
}
