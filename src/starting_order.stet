// Puts the luggage in a new starting order.
import ./luggage { Suitcase }

pub type Order = shuffled | sorted | reversed

// The shuffle is spelled out here, and not left to a library, so that a lesson can be repeated.
const multiplier = 48271
const modulus = 2147483647

pub type Seed = Int where 1 <= it < modulus, "must be from 1 to 2147483646"

fn shuffle(edit suitcases: [Suitcase], seed: Seed) {
  claim is_permutation(suitcases, old suitcases)

  var state: Int = seed
  for at in reverse 1..suitcases.size {
    state = state * multiplier % modulus
    suitcases.swap(at, state % (at + 1))
  }
}

// Unless they're shuffled, equal weights keep their order, so reversed isn't just sorted backward.
pub fn Order.arrange(self, suitcases: [Suitcase], seed: Seed) -> List<Suitcase> {
  // No suitcase is lost, repeated or altered.
  claim is_permutation(result, suitcases)
  claim every right in 0..result.size {
    every left in 0..right {
      match self {
        :shuffled => true
        :sorted => result[left].weight <= result[right].weight
        :reversed => result[left].weight >= result[right].weight
      }
    }
  }

  claim if self is not :shuffled {
    keeps_ties(result, suitcases, (one, other) => one.weight < other.weight)
  }

  var arranged = copy suitcases
  match self {
    :shuffled => shuffle(edit arranged, seed)
    :sorted => arranged.sort_by(suitcase => suitcase.weight.units)
    :reversed => arranged.sort_by(suitcase => -suitcase.weight.units)
  }

  arranged
}
