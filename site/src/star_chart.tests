import test_tabs { css, wait }
import ./helpers { open_piano, pour }

with test_tabs

test "each star is given for its own mischief, and kept after sweeping up" {
  set_time_limit(3m)
  tab = open_piano()
  pour(tab, "Chalk", 128.0, 400ms)
  expect tab.count(css(".earned")) == 0
  wait(3s)
  expect tab.texts(css(".earned")) == ["Muffle a string"]

  pour(tab, "Honey", 67.0, 1s)
  wait(3s)
  tab.click("Sweep up")
  expect tab.texts(css(".earned")) == ["Glue a terrible chord", "Muffle a string"]
}
