// A race: one lane for each method, all starting from the same luggage.
import ./luck { judge_luck, shows_luck }
import ./luggage { Suitcase }
import ./markings { Marking, mark_all }
import ./methods { Method, Run }
import ./reordering { find_trade, reduce }
import ./tally { Tally, running_tallies }
import ./ties { Pair, has_no_ties, heaviest_tie, is_tie, ties_only_lightest, trades_order }
import ./verdict { Verdict }

pub type Lane {
  pub readonly run: Run,
  pub readonly tallies: List<Tally>,  // before each step, and then at the finish
  pub readonly verdict: Verdict,
}
  claim @tallies.size == @run.floor.steps.size + 1
  claim every done, tally in @tallies { tally.matches(@run.floor.steps[..done]) }
  claim if @verdict is :reordered(example) {
    example.is_taken_from(@run) and trades_order(@run, example.lane_pair())
  } else {
    every pair: Pair { not trades_order(@run, pair) }
  }
  claim if @verdict is :kept_by_luck(example) { shows_luck(example, @run) }
  claim if @verdict is :not_tested(tie) {
    @run.method is :selection | :quick
      and is_tie(@run.floor.suitcases, tie.first, tie.second)
      and ties_only_lightest(@run.floor.suitcases)
  }
  claim if @verdict is :no_ties { has_no_ties(@run.floor.suitcases) }
  claim if @run.method is :insertion | :merge { @verdict is :no_ties | :kept_in_order }

pub fn Lane.new(take run: Run, looks_for_luck: Bool = false) -> Lane {
  claim identical(result.run, old run)
  claim looks_for_luck or result.verdict is not :kept_by_luck(_) | :not_tested(_)

  // With --luck, no method that can reorder equal weights looks stable.
  claim if looks_for_luck and result.verdict is :kept_in_order {
    result.run.method is :insertion | :merge
  }

  tallies = running_tallies(run.floor.steps)
  verdict = judge(run, looks_for_luck)
  Lane { run, tallies, verdict }
}

fn judge(run: Run, looks_for_luck: Bool) -> Verdict {
  if find_trade(run) is some(pair) { return :reordered(reduce(run, pair)) }
  tie = heaviest_tie(run.floor.suitcases) else return :no_ties
  if looks_for_luck { judge_luck(run, tie) } else { :kept_in_order }
}

// A lane is "not tested" only if its method reorders no equal weights in any arrangement of its
// suitcases, or of some of them. `sources` says which of them each of the rerun's suitcases is.
pub proof fn no_arrangement_tests(lane: Lane, rerun: Run, sources: [Size]) {
  require lane.verdict is :not_tested(_) and rerun.method == lane.run.method
  require sources.size == rerun.floor.suitcases.size
  require every at, source in sources {
    source < lane.run.floor.suitcases.size
      and rerun.floor.suitcases[at] == lane.run.floor.suitcases[source]
      and every earlier in 0..at { sources[earlier] != source }
  }

  claim every pair: Pair { not trades_order(rerun, pair) }
}

pub fn Lane.total(self) -> Tally {
  claim result.matches(@run.floor.steps)

  @tallies[@tallies.size - 1]
}

pub data Race {
  suitcases: List<Suitcase>,
  markings: List<Marking>,  // one for each suitcase
  lanes: List<Lane>,
}

pub fn Race.new(suitcases: [Suitcase], entrants: [Method], looks_for_luck: Bool = false) -> Race {
  claim result.suitcases == suitcases and result.lanes.size == entrants.size
  claim every at, lane in result.lanes {
    lane.run.method == entrants[at] and lane.run.floor.suitcases == suitcases
  }

  // Each lane's run is what its method does with this luggage, whether or not luck is looked for.
  claim every at, lane in result.lanes { identical(lane.run, entrants[at].run(suitcases)) }
  claim every lane in result.lanes {
    looks_for_luck or lane.verdict is not :kept_by_luck(_) | :not_tested(_)
  }

  claim every lane in result.lanes {
    if looks_for_luck and lane.verdict is :kept_in_order { lane.run.method is :insertion | :merge }
  }

  lanes = entrants.map(method => Lane.new(method.run(suitcases), looks_for_luck))
  Race { suitcases: copy suitcases, markings: mark_all(suitcases), lanes }
}

// What a sentence calls the first and the second of a pair of equal weights.
pub fn Race.names(self, pair: Pair) -> (Text, Text) {
  (first, second) = (@markings[pair.first], @markings[pair.second])
  (first.name_beside(second), second.name_beside(first))
}

pub fn Race.has_ties(self) -> Bool { heaviest_tie(@suitcases) is not none }

// Lanes that did the same amount of work share a place.
pub fn Race.place(self, lane: Lane) -> Text {
  ordinal(1 + @lanes.count(other => other.total().work() < lane.total().work()))
}

table ordinal(place: Int) -> Text {
  1    => "1st"
  2    => "2nd"
  3    => "3rd"
  else => "{place}th"
}
