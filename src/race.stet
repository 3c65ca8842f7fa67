// A race: one lane for each method, all starting from the same luggage.
import ./luggage { Suitcase }
import ./methods { Method, Run }
import ./tally { Tally, running_tallies }

pub type Lane {
  pub readonly run: Run,
  pub readonly tallies: List<Tally>,  // before each step, and then at the finish
}
  claim @tallies.size == @run.floor.steps.size + 1
  claim every done, tally in @tallies { tally.matches(@run.floor.steps[..done]) }

pub fn Lane.new(take run: Run) -> Lane {
  tallies = running_tallies(run.floor.steps)
  Lane { run, tallies }
}

pub fn Lane.total(self) -> Tally {
  claim result.matches(@run.floor.steps)

  @tallies[@tallies.size - 1]
}

pub data Race { suitcases: List<Suitcase>, lanes: List<Lane> }

pub fn Race.new(suitcases: [Suitcase], entrants: [Method]) -> Race {
  Race { suitcases: copy suitcases, lanes: entrants.map(method => Lane.new(method.run(suitcases))) }
}

// Lanes that did the same amount of work share a place.
pub fn Race.place(self, lane: Lane) -> Text {
  ordinal(1 + @lanes.count(other => other.total().work() < lane.total().work()))
}

table ordinal(place: Int) -> Text {
  1    => "1st"
  2    => "2nd"
  3    => "3rd"
  else => "{place}th"
}
