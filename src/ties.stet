// Pairs of equal weights: which the luggage has, and whether a run made one trade order.
import ./luggage { Suitcase }
import ./methods { Run, is_least }

// Two suitcases, in the order that they arrived.
pub data Pair { first: Size, second: Size }

// The two weigh the same, but the one that arrived second ends up to the left of the other.
pub spec fn trades_order(run: Run, pair: Pair) -> Bool {
  pair.first < pair.second < run.floor.suitcases.size
    and run.floor.suitcases[pair.first].weight == run.floor.suitcases[pair.second].weight
    and run.floor.spots[pair.second].column < run.floor.spots[pair.first].column
}

pub fn has_traded(run: Run, pair: Pair) -> Bool {
  claim result == trades_order(run, pair)

  floor = run.floor
  pair.first < pair.second < floor.size()
    and floor.suitcases[pair.first].weight == floor.suitcases[pair.second].weight
    and floor.spots[pair.second].column < floor.spots[pair.first].column
}

pub spec fn is_tie(suitcases: [Suitcase], first: Int, second: Int) -> Bool {
  0 <= first < second < suitcases.size and suitcases[first].weight == suitcases[second].weight
}

pub spec fn has_no_ties(suitcases: [Suitcase]) -> Bool {
  every second in 0..suitcases.size {
    every first in 0..second { not is_tie(suitcases, first, second) }
  }
}

// No suitcase is lighter than two that weigh the same.
pub spec fn ties_only_lightest(suitcases: [Suitcase]) -> Bool {
  every second in 0..suitcases.size {
    every first in 0..second {
      if is_tie(suitcases, first, second) { is_least(suitcases, suitcases[first].weight.units) }
    }
  }
}

// The pair is the first two to arrive of the heaviest weight that's shared.
pub spec fn is_heaviest_tie(suitcases: [Suitcase], pair: Pair) -> Bool {
  is_tie(suitcases, pair.first, pair.second)
    and (every at in 0..pair.second {
      at == pair.first or suitcases[at].weight != suitcases[pair.first].weight
    })
    and every second in 0..suitcases.size {
      every first in 0..second {
        if is_tie(suitcases, first, second) {
          suitcases[first].weight <= suitcases[pair.first].weight
        }
      }
    }
}

pub fn heaviest_tie(suitcases: [Suitcase]) -> Pair? {
  claim if result is some(pair) { is_heaviest_tie(suitcases, pair) }
  claim if result is none { has_no_ties(suitcases) }

  var tie: Pair? = none, first_weighing = Map<Int, Size>()
  for second, suitcase in suitcases {
    invariant every grams, at in first_weighing {
      at < second and suitcases[at].weight.units == grams
    }

    invariant every at in 0..second {
      first_weighing.get(suitcases[at].weight.units) is some(earliest) and earliest <= at
    }

    invariant every later in 0..second {
      every earlier in 0..later {
        if is_tie(suitcases, earlier, later) {
          tie is some(pair)
            and pair.first < second
            and suitcases[earlier].weight <= suitcases[pair.first].weight
        }
      }
    }

    invariant if tie is some(pair) { is_heaviest_tie(suitcases[..second], pair) }

    first = first_weighing.get_or_insert(suitcase.weight.units, second)
    if first == second { continue }
    if tie is some(pair) and suitcases[pair.first].weight >= suitcase.weight { continue }
    tie = Pair { first, second }
  }

  tie
}
