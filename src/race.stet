// A race: one lane for each method, all starting from the same luggage.
import ./luggage { Suitcase }
import ./markings { Marking, mark_all }
import ./methods { Method, Run }
import ./reordering { Example, Pair, find_luck, find_trade, reduce, trades_order }
import ./tally { Tally, running_tallies }

pub type Lane {
  pub readonly run: Run,
  pub readonly tallies: List<Tally>,  // before each step, and then at the finish
  pub readonly accusation: Example?,  // that the method reordered equal weights
  pub readonly luck: Example?,        // that it kept them in order only by luck
}
  claim @tallies.size == @run.floor.steps.size + 1
  claim every done, tally in @tallies { tally.matches(@run.floor.steps[..done]) }
  claim if @accusation is some(example) {
    example.is_taken_from(@run) and trades_order(@run, example.lane_pair())
  }
  claim if @accusation is none {
    every pair: Pair { not trades_order(@run, pair) }
  }
  claim if @run.method is :insertion | :merge { @accusation is none }
  claim if @luck is some(example) { @accusation is none and example.shows_luck_of(@run) }
  claim if @run.method is :insertion | :merge { @luck is none }

pub fn Lane.new(take run: Run, looks_for_luck: Bool = false) -> Lane {
  claim identical(result.run, old run)
  claim looks_for_luck or result.luck is none

  tallies = running_tallies(run.floor.steps)
  accusation: Example? = if find_trade(run) is some(pair) { reduce(run, pair) } else { none }
  luck: Example? = if looks_for_luck and accusation is none { find_luck(run) } else { none }
  Lane { run, tallies, accusation, luck }
}

pub fn Lane.total(self) -> Tally {
  claim result.matches(@run.floor.steps)

  @tallies[@tallies.size - 1]
}

pub data Race {
  suitcases: List<Suitcase>,
  markings: List<Marking>,  // one for each suitcase
  lanes: List<Lane>,
}

pub fn Race.new(suitcases: [Suitcase], entrants: [Method], looks_for_luck: Bool = false) -> Race {
  claim result.suitcases == suitcases and result.lanes.size == entrants.size
  claim every at, lane in result.lanes {
    lane.run.method == entrants[at] and lane.run.floor.suitcases == suitcases
  }

  // Each lane's run is what its method does with this luggage, whether or not luck is looked for.
  claim every at, lane in result.lanes { identical(lane.run, entrants[at].run(suitcases)) }
  claim every lane in result.lanes { looks_for_luck or lane.luck is none }

  lanes = entrants.map(method => Lane.new(method.run(suitcases), looks_for_luck))
  Race { suitcases: copy suitcases, markings: mark_all(suitcases), lanes }
}

// What a sentence calls the first and the second of a pair of equal weights.
pub fn Race.names(self, pair: Pair) -> (Text, Text) {
  (first, second) = (@markings[pair.first], @markings[pair.second])
  (first.name_beside(second), second.name_beside(first))
}

pub fn Race.has_ties(self) -> Bool {
  Set.of(@suitcases.map(suitcase => suitcase.weight)).size < @suitcases.size
}

// Lanes that did the same amount of work share a place.
pub fn Race.place(self, lane: Lane) -> Text {
  ordinal(1 + @lanes.count(other => other.total().work() < lane.total().work()))
}

table ordinal(place: Int) -> Text {
  1    => "1st"
  2    => "2nd"
  3    => "3rd"
  else => "{place}th"
}
