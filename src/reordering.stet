// Finds equal weights that traded order, and the fewest suitcases that show it. For a lane in which
// none did, it finds a few suitcases that show that they could have.
import ./luggage { Suitcase }
import ./methods { Run, is_least }

// Two suitcases, in the order that they arrived.
pub data Pair { first: Size, second: Size }

// The two weigh the same, but the one that arrived second ends up to the left of the other.
pub spec fn trades_order(run: Run, pair: Pair) -> Bool {
  pair.first < pair.second < run.floor.suitcases.size
    and run.floor.suitcases[pair.first].weight == run.floor.suitcases[pair.second].weight
    and run.floor.spots[pair.second].column < run.floor.spots[pair.first].column
}

fn has_traded(run: Run, pair: Pair) -> Bool {
  claim result == trades_order(run, pair)

  floor = run.floor
  pair.first < pair.second < floor.size()
    and floor.suitcases[pair.first].weight == floor.suitcases[pair.second].weight
    and floor.spots[pair.second].column < floor.spots[pair.first].column
}

// Equal weights end up side by side, so it's enough to look at neighbors.
pub fn find_trade(run: Run) -> Pair? {
  claim if result is some(pair) { trades_order(run, pair) }
  claim if result is none {
    every pair: Pair { not trades_order(run, pair) }
  }

  for column in 1..run.order.size {
    invariant every right in 0..min(column, run.order.size) {
      every left in 0..right {
        not trades_order(run, Pair { first: run.order[right], second: run.order[left] })
      }
    }

    pair = Pair { first: run.order[column], second: run.order[column - 1] }
    if has_traded(run, pair) { return pair }
  }

  none
}

// A few of a lane's suitcases, sorted by themselves, in which a pair trades order.
pub type Example {
  pub readonly kept: List<Size>,  // which of the lane's suitcases these are
  pub readonly run: Run,
  pub readonly pair: Pair,  // numbered as in `run`
}
  claim trades_order(@run, @pair)
  claim @kept.size == @run.floor.suitcases.size

// The example's pair, numbered as in the lane that it came from.
pub fn Example.lane_pair(self) -> Pair {
  Pair { first: @kept[@pair.first], second: @kept[@pair.second] }
}

spec fn is_ascending(suitcases: [Size]) -> Bool {
  every at in 1..suitcases.size { suitcases[at - 1] < suitcases[at] }
}

// The example sorts some of the original run's suitcases, by the same method.
spec fn Example.is_made_from(self, original: Run) -> Bool {
  @run.method == original.method and every at, suitcase in @kept {
    suitcase < original.floor.suitcases.size
      and @run.floor.suitcases[at] == original.floor.suitcases[suitcase]
  }
}

// The example is made from the original run, and has its suitcases in the order that they arrived.
pub spec fn Example.is_taken_from(self, original: Run) -> Bool {
  @is_made_from(original) and is_ascending(@kept)
}

// Returns the fewest of the run's suitcases among which this pair still trades order. The search
// could be exponential, but none of the five methods needs more than one bystander.
pub fn reduce(run: Run, pair: Pair) -> Example {
  proved require trades_order(run, pair)
  claim result.is_taken_from(run) and result.lane_pair() == pair

  for count in 0..run.floor.size() - 1 {
    if with_bystanders(run, pair, [pair.first, pair.second], 0, count) is some(example) {
      return example
    }
  }

  panic("the pair trades order when every suitcase is kept")
}

// Tries each way to keep `more` suitcases as well, from `start` on.
fn with_bystanders(run: Run, pair: Pair, kept: [Size], start: Size, more: Size) -> Example? {
  proved require is_ascending(kept)
  claim if result is some(example) { example.is_taken_from(run) and example.lane_pair() == pair }

  if more == 0 { return example_of(run, pair, kept) }
  for next in start..run.floor.size() {
    if kept.has(next) { continue }
    var larger = copy kept
    larger.insert(kept.find_where(suitcase => suitcase > next) else kept.size, next)
    if with_bystanders(run, pair, larger, next + 1, more - 1) is some(example) { return example }
  }

  none
}

pub spec fn is_tie(suitcases: [Suitcase], first: Int, second: Int) -> Bool {
  0 <= first < second < suitcases.size and suitcases[first].weight == suitcases[second].weight
}

pub spec fn has_no_ties(suitcases: [Suitcase]) -> Bool {
  every second in 0..suitcases.size {
    every first in 0..second { not is_tie(suitcases, first, second) }
  }
}

// No suitcase is lighter than two that weigh the same.
pub spec fn ties_only_lightest(suitcases: [Suitcase]) -> Bool {
  every second in 0..suitcases.size {
    every first in 0..second {
      if is_tie(suitcases, first, second) { is_least(suitcases, suitcases[first].weight.units) }
    }
  }
}

// The pair is the first two to arrive of the heaviest weight that's shared.
spec fn is_heaviest_tie(suitcases: [Suitcase], pair: Pair) -> Bool {
  is_tie(suitcases, pair.first, pair.second)
    and (every at in 0..pair.second {
      at == pair.first or suitcases[at].weight != suitcases[pair.first].weight
    })
    and every second in 0..suitcases.size {
      every first in 0..second {
        if is_tie(suitcases, first, second) {
          suitcases[first].weight <= suitcases[pair.first].weight
        }
      }
    }
}

// Of the suitcases outside the pair, this one is the lightest, or the first to arrive of those.
spec fn is_lightest_other(suitcases: [Suitcase], pair: Pair, other: Size) -> Bool {
  other < suitcases.size
    and other != pair.first
    and other != pair.second
    and every at, suitcase in suitcases {
      at == pair.first
        or at == pair.second
        or suitcases[other].weight < suitcase.weight
        or (suitcases[other].weight == suitcase.weight and other <= at)
    }
}

// The example begins with the original's heaviest tie, which is the pair that trades. Except for
// heap sort, the lightest of the others follows.
pub spec fn Example.shows_luck_of(self, original: Run) -> Bool {
  @is_made_from(original)
    and @pair == Pair { first: 0, second: 1 }
    and is_heaviest_tie(original.floor.suitcases, @lane_pair())
    and if original.method is :heap {
      @kept.size == 2
    } else {
      @kept.size == 3 and is_lightest_other(original.floor.suitcases, @lane_pair(), @kept[2])
    }
}

pub fn heaviest_tie(suitcases: [Suitcase]) -> Pair? {
  claim if result is some(pair) { is_heaviest_tie(suitcases, pair) }
  claim if result is none { has_no_ties(suitcases) }

  var tie: Pair? = none, first_weighing = Map<Int, Size>()
  for second, suitcase in suitcases {
    invariant every grams, at in first_weighing {
      at < second and suitcases[at].weight.units == grams
    }

    invariant every at in 0..second {
      first_weighing.get(suitcases[at].weight.units) is some(earliest) and earliest <= at
    }

    invariant every later in 0..second {
      every earlier in 0..later {
        if is_tie(suitcases, earlier, later) {
          tie is some(pair)
            and pair.first < second
            and suitcases[earlier].weight <= suitcases[pair.first].weight
        }
      }
    }

    invariant if tie is some(pair) { is_heaviest_tie(suitcases[..second], pair) }

    first = first_weighing.get_or_insert(suitcase.weight.units, second)
    if first == second { continue }
    if tie is some(pair) and suitcases[pair.first].weight >= suitcase.weight { continue }
    tie = Pair { first, second }
  }

  tie
}

fn lightest_other(suitcases: [Suitcase], pair: Pair) -> Size? {
  claim if result is some(other) { is_lightest_other(suitcases, pair, other) }
  claim if result is none {
    every at in 0..suitcases.size { at == pair.first or at == pair.second }
  }

  var lightest: Size? = none
  for at, suitcase in suitcases {
    if at == pair.first or at == pair.second { continue }
    if lightest is some(other) and suitcases[other].weight <= suitcase.weight { continue }
    lightest = at
  }

  lightest
}

// Returns a few of the lane's suitcases, in an order that makes its method reorder two of them.
// Selection and quick sort only do that for a suitcase that's lighter than the pair. If the luggage
// has none, they'd keep it in order however it was arranged, so there's no example and no luck.
pub fn find_luck(run: Run) -> Example? {
  claim if result is some(example) { example.shows_luck_of(run) }
  claim if run.method is :insertion | :merge { result is none }
  claim if result is none and run.method is :heap { has_no_ties(run.floor.suitcases) }
  claim if result is none and run.method is :selection | :quick {
    ties_only_lightest(run.floor.suitcases)
  }

  suitcases = run.floor.suitcases
  pair = try heaviest_tie(suitcases)
  var kept: List<Size> = [pair.first, pair.second]
  match run.method {
    :insertion | :merge => return none
    :heap => {}
    :selection | :quick => {
      other = try lightest_other(suitcases, pair)
      if suitcases[other].weight >= suitcases[pair.first].weight { return none }
      kept.push(other)
    }
  }

  example_of(run, pair, kept) else panic("the method reorders these, whatever they weigh")
}

// Sorts just these of the run's suitcases again, in this order. That's an example if the pair,
// which has to be among them, trades order.
fn example_of(run: Run, pair: Pair, kept: [Size]) -> Example? {
  rerun = run.method.run(kept.map(suitcase => run.floor.suitcases[suitcase]))
  renumbered = Pair {
    first: kept.find(pair.first) else panic("the pair is always kept"),
    second: kept.find(pair.second) else panic("the pair is always kept"),
  }

  if has_traded(rerun, renumbered) {
    Example { kept: copy kept, run: rerun, pair: renumbered }
  } else {
    none
  }
}
