import ./samples { SmallWeight, weighing }

test "the work on three suitcases, counted by hand" {
  race = Race.new(weighing([3, 1, 2]), Method.all)
  expect race.lanes.map(lane => (lane.total().comparisons, lane.total().moves))
    == [(3, 6), (3, 4), (3, 10), (3, 4), (2, 4)]
}

test "lanes that tie share a place, and the next place is skipped" {
  race = Race.new(weighing([3, 1, 2]), Method.all)
  expect race.lanes.map(lane => race.place(lane)) == ["4th", "2nd", "5th", "2nd", "1st"]
}

test "one suitcase needs no work" {
  race = Race.new(weighing([5]), Method.all)
  expect race.lanes.all(lane => lane.total() == Tally {} and race.place(lane) == "1st")
}

test "luck changes no step or place" (weights: List<SmallWeight>) {
  suitcases = weighing(weights.map(weight => Int(weight)))
  plain = Race.new(suitcases, Method.all)
  lucky = Race.new(suitcases, Method.all, looks_for_luck: true)
  for at, lane in lucky.lanes {
    expect lane.run.floor.steps == plain.lanes[at].run.floor.steps
    expect lucky.place(lane) == plain.place(plain.lanes[at])
    expect plain.lanes[at].verdict is not :kept_by_luck(_) | :not_tested(_)
  }
}
