// Luggage for the other tests.
import ./luggage { Suitcase }

// There are few weights, so that generated luggage has many ties.
pub type SmallWeight = Int where 1 <= it <= 6

pub fn weighing(weights: [Int]) -> List<Suitcase> {
  luggage.from_arguments(List.filled_by(weights.size, at => "Owner {at + 1}:{weights[at]}"))
}

// Passes on every list of `count` weights from 1 to `count`, which covers every way that so many
// suitcases can be ordered or tied.
pub fn every_arrangement<E>(count: Size, check: fn([Int]) fails E) {
  for code in 0..count.pow(count) {
    check(List.filled_by(count, at => code / count.pow(at) % count + 1))
  }
}
