import ./methods { Method }
import ./samples { SmallWeight, every_arrangement, weighing }

fn example_for(method: Method, weights: [Int]) -> Example? {
  run = method.run(weighing(weights))
  reduce(run, try find_trade(run))
}

test "selection and quick sort need a lighter suitcase behind the pair" {
  example = example_for(each(:selection, :quick), [5, 7, 5, 8, 9, 1]) else panic("they trade")
  expect example.kept == [0, 2, 5]
  expect example.run.order == [2, 1, 0]
}

test "heap sort needs only the pair" { expect example_for(:heap, [4, 1, 4, 2])?.kept == [0, 2] }

test "a method that can reorder isn't accused when it didn't" {
  expect example_for(each(:selection, :quick), [1, 4, 4, 6]) is none
}

fn expect_a_fair_verdict(method: Method, weights: [Int]) {
  stable_order = List.filled_by(weights.size, at => at).sorted_by(at => weights[at])
  run = method.run(weighing(weights))
  expect (find_trade(run) is none) == (run.order.map(at => Int(at)) == stable_order)

  pair = find_trade(run) else return
  expect method is not :insertion | :merge
  example = reduce(run, pair)
  expect example.kept.size == if method is :heap { 2 } else { 3 }
  expect example.kept[example.pair.first] == pair.first
  expect example.kept[example.pair.second] == pair.second

  // A teacher who types the example in again sees the same thing.
  expect find_trade(method.run(example.run.floor.suitcases)) == example.pair
}

test "every arrangement of up to five suitcases gets a fair verdict" {
  method = each(Method.all)
  every_arrangement(each(0..=5), weights => expect_a_fair_verdict(method, weights))
}

test "longer luggage gets a fair verdict" (method: Method, weights: List<SmallWeight>) {
  expect_a_fair_verdict(method, weights.map(weight => Int(weight)))
}
