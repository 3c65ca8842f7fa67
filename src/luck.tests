import ./methods { Method }
import ./reordering { find_trade }
import ./samples { SmallWeight, every_arrangement, weighing }
import ./ties { heaviest_tie }

fn luck_of(method: Method, weights: [Int]) -> Example? {
  run = method.run(weighing(weights))
  :kept_by_luck(example) = judge_luck(run, try heaviest_tie(run.floor.suitcases)) else return none
  example
}

test "a lucky example has the first two of the heaviest tie, and then the first of the lightest" {
  weights = [4, 9, 2, 7, 4, 7, 2, 7]
  expect luck_of(each(:selection, :quick), weights)?.kept == [3, 5, 2]
  expect luck_of(:heap, weights)?.kept == [3, 5]
}

test "selection and quick sort aren't lucky unless a suitcase is lighter than the pair" {
  weights: List<Int> = each([5, 5], [5, 5, 5], [5, 5, 9], [9, 5, 8, 5, 5])
  expect luck_of(each(:selection, :quick), weights) is none
}

// A plain model of which suitcases make a lucky example.
fn expected_luck(method: Method, weights: [Int]) -> List<Int>? {
  if method is :insertion | :merge { return none }
  heaviest = try weights.filter(weight => weights.count(other => other == weight) > 1).max()
  all = List.filled_by(weights.size, at => Int(at))
  pair = copy all.filter(at => weights[at] == heaviest)[..2]
  if method is :heap { return pair }
  lightest = try all.filter(at => not pair.has(at)).sorted_by(at => (weights[at], at)).first()
  if weights[lightest] < heaviest { pair + [lightest] } else { none }
}

fn expect_fair_luck(method: Method, weights: [Int]) {
  luck = luck_of(method, weights)
  expect luck.map(example => example.kept.map(at => Int(at))) == expected_luck(method, weights)

  example = luck else {
    // The model has no example for any arrangement of this luggage, so none of them may trade.
    expect find_trade(method.run(weighing(weights))) is none
    return
  }

  // A teacher who types the example in sees its first two trade.
  retyped = method.run(weighing(example.kept.map(at => weights[at])))
  expect find_trade(retyped) == Pair { first: 0, second: 1 } and example.pair == find_trade(retyped)
}

test "every arrangement of up to five suitcases gets the right lucky example" {
  method = each(Method.all)
  every_arrangement(each(0..=5), weights => expect_fair_luck(method, weights))
}

test "longer luggage gets the right lucky example" (method: Method, weights: List<SmallWeight>) {
  expect_fair_luck(method, weights.map(weight => Int(weight)))
}
