test "ticks are round numbers from zero" {
  expect Axis.ending_at(1, 4).ticks() == [0, 1]
  expect Axis.ending_at(40, 4).ticks() == [0, 10, 20, 30, 40]
  expect Axis.ending_at(1024, 4).ticks() == [0, 500, 1000]
  expect Axis.beyond(0, 6).ticks() == [0, 1]
  expect Axis.beyond(1638, 6).ticks() == [0, 500, 1000, 1500, 2000]
}

test spread {
  [10, 60], 20, 100       => [10, 60]
  [0, 0, 5], 20, 100      => [0, 20, 40]
  [30, 100, 100], 20, 100 => [30, 80, 100]
  [50, 50, 50], 50, 100   => [0, 50, 100]
}
