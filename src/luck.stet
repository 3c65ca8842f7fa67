// For a lane that kept equal weights in order, finds a few suitcases that show that it needn't
// have.
import ./example { Example, example_of }
import ./luggage { Suitcase }
import ./methods { Run }
import ./ties { Pair, has_no_ties, heaviest_tie, is_heaviest_tie, ties_only_lightest }

// Of the suitcases outside the pair, this one is the lightest, or the first to arrive of those.
spec fn is_lightest_other(suitcases: [Suitcase], pair: Pair, other: Size) -> Bool {
  other < suitcases.size
    and other != pair.first
    and other != pair.second
    and every at, suitcase in suitcases {
      at == pair.first
        or at == pair.second
        or suitcases[other].weight < suitcase.weight
        or (suitcases[other].weight == suitcase.weight and other <= at)
    }
}

// The example begins with the run's heaviest tie, which is the pair that trades. Except for heap
// sort, the lightest of the others follows.
pub spec fn shows_luck(example: Example, run: Run) -> Bool {
  example.is_made_from(run)
    and example.pair == Pair { first: 0, second: 1 }
    and is_heaviest_tie(run.floor.suitcases, example.lane_pair())
    and if run.method is :heap {
      example.kept.size == 2
    } else {
      example.kept.size == 3
        and is_lightest_other(run.floor.suitcases, example.lane_pair(), example.kept[2])
    }
}

fn lightest_other(suitcases: [Suitcase], pair: Pair) -> Size? {
  claim if result is some(other) { is_lightest_other(suitcases, pair, other) }
  claim if result is none {
    every at in 0..suitcases.size { at == pair.first or at == pair.second }
  }

  var lightest: Size? = none
  for at, suitcase in suitcases {
    if at == pair.first or at == pair.second { continue }
    if lightest is some(other) and suitcases[other].weight <= suitcase.weight { continue }
    lightest = at
  }

  lightest
}

// Returns a few of the lane's suitcases, in an order that makes its method reorder two of them.
// Selection and quick sort only do that for a suitcase that's lighter than the pair. If the luggage
// has none, they'd keep it in order however it was arranged, so there's no example and no luck.
pub fn find_luck(run: Run) -> Example? {
  claim if result is some(example) { shows_luck(example, run) }
  claim if run.method is :insertion | :merge { result is none }
  claim if result is none and run.method is :heap { has_no_ties(run.floor.suitcases) }
  claim if result is none and run.method is :selection | :quick {
    ties_only_lightest(run.floor.suitcases)
  }

  suitcases = run.floor.suitcases
  pair = try heaviest_tie(suitcases)
  var kept: List<Size> = [pair.first, pair.second]
  match run.method {
    :insertion | :merge => return none
    :heap => {}
    :selection | :quick => {
      other = try lightest_other(suitcases, pair)
      if suitcases[other].weight >= suitcases[pair.first].weight { return none }
      kept.push(other)
    }
  }

  example_of(run, pair, kept) else panic("the method reorders these, whatever they weigh")
}
