import ./samples { SmallWeight, weighing }

// The shuffle as NOTES.md gives it, which counts positions from 1.
fn plain_shuffle(given: [Suitcase], seed: Int) -> List<Suitcase> {
  var suitcases = copy given, x = seed, position = given.size
  while position >= 2 {
    x = 48271 * x % 2147483647
    other = x % position + 1
    suitcases.swap(position - 1, other - 1)
    position -= 1
  }

  suitcases
}

// Picks out each of these weights in turn.
fn by_weight(given: [Suitcase], kilograms: [Int]) -> List<Suitcase> {
  kilograms.flat_map(wanted => given.filter(suitcase => suitcase.kilograms() == "{wanted}"))
}

test "each order matches a plain model" (weights: List<SmallWeight>, seed: Seed) {
  given = weighing(weights.map(weight => Int(weight)))
  expect Order.shuffled.arrange(given, seed) == plain_shuffle(given, seed)
  expect Order.sorted.arrange(given, seed) == by_weight(given, [1, 2, 3, 4, 5, 6])
  expect Order.reversed.arrange(given, seed) == by_weight(given, [6, 5, 4, 3, 2, 1])
}

test "a gram is enough to decide the order" {
  given = luggage.from_arguments(["A:5.001", "B:5", "C:5.002"])
  expect Order.sorted.arrange(given, 1).map(suitcase => suitcase.owner) == ["B", "A", "C"]
  expect Order.reversed.arrange(given, 1).map(suitcase => suitcase.owner) == ["C", "A", "B"]
}
