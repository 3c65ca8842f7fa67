// Counts a lane's work from its recorded steps.
import ./floor { Step }

pub data Tally { comparisons: Size = 0, moves: Size = 0 }

// A lane's two counters. Each is labeled with its name.
pub type Counter = comparisons | moves

pub fn Tally.on(self, counter: Counter) -> Size {
  match counter {
    :comparisons => @comparisons
    :moves => @moves
  }
}

// The race's clock runs on work: each comparison and each move takes one beat.
pub fn Tally.work(self) -> Size { @comparisons + @moves }

// What a counter has to read once these steps have begun. A swap moves two suitcases.
pub spec fn Counter.total(self, steps: [Step]) -> Int {
  match self {
    :comparisons => steps.count(step => step is :compare(_, _))
    :moves => steps.count(step => step is :carry(_)) + 2 * steps.count(step => step is :swap(_, _))
  }
}

pub spec fn Tally.matches(self, steps: [Step]) -> Bool {
  @comparisons == Counter.comparisons.total(steps) and @moves == Counter.moves.total(steps)
}

// Returns the tally before each step, and then the final one.
pub fn running_tallies(steps: [Step]) -> List<Tally> {
  claim result.size == steps.size + 1
  claim every done, tally in result { tally.matches(steps[..done]) }

  var tally = Tally {}, tallies: List<Tally> = [Tally {}]
  for step in steps {
    match step {
      :compare(_, _) => tally.comparisons += 1
      :carry(_) => tally.moves += 1
      :swap(_, _) => tally.moves += 2
    }

    tallies.push(tally)
  }

  tallies
}
