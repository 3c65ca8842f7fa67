// Decides whether a method that kept equal weights in order was only lucky.
import ./example { Example, example_of }
import ./luggage { Suitcase }
import ./methods { Run }
import ./ties { Pair, is_heaviest_tie, ties_only_lightest }
import ./verdict { Verdict }

// The verdict of --luck on a run that kept equal weights in order. `tie` is its heaviest.
pub fn judge_luck(run: Run, tie: Pair) -> Verdict {
  proved require is_heaviest_tie(run.floor.suitcases, tie)
  claim (result is :kept_in_order) == (run.method is :insertion | :merge)
  claim result is not :no_ties | :reordered(_)
  claim if result is :kept_by_luck(example) { shows_luck(example, run) }
  claim if result is :not_tested(pair) {
    pair == tie and run.method is :selection | :quick and ties_only_lightest(run.floor.suitcases)
  }

  match run.method {
    :insertion | :merge => :kept_in_order
    :heap => :kept_by_luck(lucky_example(run, tie, [tie.first, tie.second]))
    :selection | :quick => {
      // These only reorder a pair for a suitcase that's lighter. If the luggage has none, they'd
      // keep it in order however it was arranged.
      suitcases = run.floor.suitcases
      if lightest_other(suitcases, tie) is some(other)
          and suitcases[other].weight < suitcases[tie.first].weight {
        :kept_by_luck(lucky_example(run, tie, [tie.first, tie.second, other]))
      } else {
        :not_tested(tie)
      }
    }
  }
}

fn lucky_example(run: Run, tie: Pair, kept: [Size]) -> Example {
  example_of(run, tie, kept) else panic("the method reorders these, whatever they weigh")
}

// The example begins with the run's heaviest tie, which is the pair that trades. Except for heap
// sort, the lightest of the others follows.
pub spec fn shows_luck(example: Example, run: Run) -> Bool {
  example.is_made_from(run)
    and example.pair == Pair { first: 0, second: 1 }
    and is_heaviest_tie(run.floor.suitcases, example.lane_pair())
    and if run.method is :heap {
      example.kept.size == 2
    } else {
      example.kept.size == 3
        and is_lightest_other(run.floor.suitcases, example.lane_pair(), example.kept[2])
    }
}

// Of the suitcases outside the pair, this one is the lightest, or the first to arrive of those.
spec fn is_lightest_other(suitcases: [Suitcase], pair: Pair, other: Size) -> Bool {
  other < suitcases.size
    and other != pair.first
    and other != pair.second
    and every at, suitcase in suitcases {
      at == pair.first
        or at == pair.second
        or suitcases[other].weight < suitcase.weight
        or (suitcases[other].weight == suitcase.weight and other <= at)
    }
}

fn lightest_other(suitcases: [Suitcase], pair: Pair) -> Size? {
  claim if result is some(other) { is_lightest_other(suitcases, pair, other) }
  claim if result is none {
    every at in 0..suitcases.size { at == pair.first or at == pair.second }
  }

  var lightest: Size? = none
  for at, suitcase in suitcases {
    if at == pair.first or at == pair.second { continue }
    if lightest is some(other) and suitcases[other].weight <= suitcase.weight { continue }
    lightest = at
  }

  lightest
}
