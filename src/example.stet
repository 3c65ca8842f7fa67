// The evidence that a method reorders equal weights, whether it did so in its lane or was lucky.
import ./methods { Run }
import ./ties { Pair, has_traded, trades_order }

// A few of a lane's suitcases, sorted by themselves, in which a pair trades order.
pub type Example {
  pub readonly kept: List<Size>,  // which of the lane's suitcases these are
  pub readonly run: Run,
  pub readonly pair: Pair,  // numbered as in `run`
}
  claim trades_order(@run, @pair)
  claim @kept.size == @run.floor.suitcases.size

// The example's pair, numbered as in the lane that it came from.
pub fn Example.lane_pair(self) -> Pair {
  Pair { first: @kept[@pair.first], second: @kept[@pair.second] }
}

pub spec fn is_ascending(suitcases: [Size]) -> Bool {
  every at in 1..suitcases.size { suitcases[at - 1] < suitcases[at] }
}

// The example sorts some of the original run's suitcases, by the same method.
pub spec fn Example.is_made_from(self, original: Run) -> Bool {
  @run.method == original.method and every at, suitcase in @kept {
    suitcase < original.floor.suitcases.size
      and @run.floor.suitcases[at] == original.floor.suitcases[suitcase]
  }
}

// The example is made from the original run, and has its suitcases in the order that they arrived.
pub spec fn Example.is_taken_from(self, original: Run) -> Bool {
  @is_made_from(original) and is_ascending(@kept)
}

// Sorts just these of the run's suitcases again, in this order. That's an example if the pair,
// which has to be among them, trades order.
pub fn example_of(run: Run, pair: Pair, kept: [Size]) -> Example? {
  rerun = run.method.run(kept.map(suitcase => run.floor.suitcases[suitcase]))
  renumbered = Pair {
    first: kept.find(pair.first) else panic("the pair is always kept"),
    second: kept.find(pair.second) else panic("the pair is always kept"),
  }

  if has_traded(rerun, renumbered) {
    Example { kept: copy kept, run: rerun, pair: renumbered }
  } else {
    none
  }
}
