import test_tabs { open_tab, wait }
import ./helpers { color_at, striking_keys }

with test_tabs

test "the page shows the inside of the piano" {
  tab = open_tab("/")
  wait(100ms)
  expect tab.title() == "Hamster in the School Piano"
  sky = color_at(tab, 6.0, 30.0)
  expect sky.b > sky.r + 50
}

test "the hammers are drawn playing the tune" {
  tab = open_tab("/")
  wait(110ms)
  expect striking_keys(tab) == [0, 14]
  wait(300ms)
  expect striking_keys(tab).is_empty()
  wait(233ms)
  expect striking_keys(tab) == [9, 11, 16]
}
