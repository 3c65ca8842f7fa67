// Finds equal weights that traded order, and the fewest suitcases that show it.
import ./example { Example, example_of, is_ascending }
import ./methods { Run }
import ./ties { Pair, has_traded, trades_order }

// Equal weights end up side by side, so it's enough to look at neighbors.
pub fn find_trade(run: Run) -> Pair? {
  claim if result is some(pair) { trades_order(run, pair) }
  claim if result is none {
    every pair: Pair { not trades_order(run, pair) }
  }

  for column in 1..run.order.size {
    invariant every right in 0..min(column, run.order.size) {
      every left in 0..right {
        not trades_order(run, Pair { first: run.order[right], second: run.order[left] })
      }
    }

    pair = Pair { first: run.order[column], second: run.order[column - 1] }
    if has_traded(run, pair) { return pair }
  }

  none
}

// Returns the fewest of the run's suitcases among which this pair still trades order. The search
// could be exponential, but none of the five methods needs more than one bystander.
pub fn reduce(run: Run, pair: Pair) -> Example {
  proved require trades_order(run, pair)
  claim result.is_taken_from(run) and result.lane_pair() == pair

  for count in 0..run.floor.size() - 1 {
    if with_bystanders(run, pair, [pair.first, pair.second], 0, count) is some(example) {
      return example
    }
  }

  panic("the pair trades order when every suitcase is kept")
}

// Tries each way to keep `more` suitcases as well, from `start` on.
fn with_bystanders(run: Run, pair: Pair, kept: [Size], start: Size, more: Size) -> Example? {
  proved require is_ascending(kept)
  claim if result is some(example) { example.is_taken_from(run) and example.lane_pair() == pair }

  if more == 0 { return example_of(run, pair, kept) }
  for next in start..run.floor.size() {
    if kept.has(next) { continue }
    var larger = copy kept
    larger.insert(kept.find_where(suitcase => suitcase > next) else kept.size, next)
    if with_bystanders(run, pair, larger, next + 1, more - 1) is some(example) { return example }
  }

  none
}
