test "the page opens on the first day with no stars, or on Monday after a full week" {
  expect Chart().opening_day() == :monday
  expect Chart { stars: [3, 1, 0, 6, 0] }.opening_day() == :wednesday
  expect Chart { stars: [1, 1, 1, 1, 0] }.opening_day() == :friday
  expect Chart { stars: [1, 2, 3, 4, 5] }.opening_day() == :monday
}

test "merging keeps the better of each day" {
  var chart = Chart { stars: [3, 1, 0, 6, 0] }
  chart.merge(Chart { stars: [2, 4, 5, 0, 0] })
  expect chart.stars == [3, 4, 5, 6, 0]
}
