// Counts a lane's work from its recorded steps.
import ./floor { Step }

pub data Tally { comparisons: Size = 0, moves: Size = 0 }

// The race's clock runs on work: each comparison and each move takes one beat.
pub fn Tally.work(self) -> Size { @comparisons + @moves }

// A swap moves two suitcases, so it counts twice.
pub spec fn Tally.matches(self, steps: [Step]) -> Bool {
  @comparisons == steps.count(step => step is :compare(_, _))
    and @moves
      == steps.count(step => step is :carry(_)) + 2 * steps.count(step => step is :swap(_, _))
}

// Returns the tally before each step, and then the final one.
pub fn running_tallies(steps: [Step]) -> List<Tally> {
  claim result.size == steps.size + 1
  claim every done, tally in result { tally.matches(steps[..done]) }

  var tally = Tally {}, tallies: List<Tally> = [Tally {}]
  for step in steps {
    match step {
      :compare(_, _) => tally.comparisons += 1
      :carry(_) => tally.moves += 1
      :swap(_, _) => tally.moves += 2
    }

    tallies.push(tally)
  }

  tallies
}
