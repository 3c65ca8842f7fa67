fn three_suitcases() -> Floor {
  Floor.new(luggage.from_arguments(["Ana:12", "Ben:12", "Cy:7"]))
}

test "a comparison is recorded, and moves nothing" {
  var floor = three_suitcases()
  expect floor.is_heavier(belt(0), belt(2))
  expect not floor.is_heavier(belt(0), belt(1))
  expect floor.steps.size == 2
  expect floor.steps[0]
    == :compare(Standing { suitcase: 0, spot: belt(0) }, Standing { suitcase: 2, spot: belt(2) })
  expect floor.belt_order() == [0, 1, 2]
}

test "a suitcase can wait in the holding area while another takes its spot" {
  var floor = three_suitcases()
  floor.carry(belt(2), holding(1))
  floor.carry(belt(1), belt(2))
  expect floor.is_heavier(belt(0), holding(1))
  floor.carry(holding(1), belt(1))
  expect floor.belt_order() == [0, 2, 1]
  expect floor.steps[0] == :carry(Trip { suitcase: 2, from: belt(2), to: holding(1) })
}

test "a swap is one step, and a swap with itself is none" {
  var floor = three_suitcases()
  floor.swap(0, 2)
  floor.swap(1, 1)
  expect floor.belt_order() == [2, 1, 0]
  expect floor.steps.size == 1
}

test "a spot isn't free if it's taken, or outside the lane" {
  floor = three_suitcases()
  expect floor.is_free(holding(2))
  expect not floor.is_free(belt(2)) and not floor.is_free(holding(3))
}
