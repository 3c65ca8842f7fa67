test sizes_up_to {
  1    => [1]
  3    => [3]
  4    => [4]
  5    => [4, 5]
  16   => [4, 8, 16]
  17   => [4, 8, 16, 17]
  1024 => [4, 8, 16, 32, 64, 128, 256, 512, 1024]
}

test "one bag needs no work, so every method ties" {
  growth = Growth.new(1, Order.all, 1, Method.all)
  expect growth.rows.size == 3
  expect growth.rows.all(row => growth.winners(row) == Method.all)
}
