// Sets a lane's recorded steps out in time.
import ./floor { Standing, belt }
import ./race { Lane }
import ./routes { Cell, Route, carry_route, cell_of, swap_routes }
import ./tally { Counter, Tally }

pub const ticks_per_beat = 20
const beats_before_start = 3

// When a suitcase reaches each cell of its route, in ticks for each beat that the step takes. It
// arrives a little early, so that it's seen to stop before the next step begins.
const route_ticks = [0, 4, 15, 19]

// The tick at which a lane has done this much work, and starts on its next step.
pub fn tick_of(tally: Tally) -> Int { (beats_before_start + tally.work()) * ticks_per_beat }

// The tick at which a step begins, or at which the lane finishes if there are no more steps.
spec fn start_of(lane: Lane, step: Size) -> Int {
  require step <= lane.run.floor.steps.size

  (beats_before_start + lane.tallies[step].comparisons + lane.tallies[step].moves) * ticks_per_beat
}

// Whether just this many of the lane's steps have begun by a tick.
spec fn have_begun(lane: Lane, steps: Size, tick: Int) -> Bool {
  require steps <= lane.run.floor.steps.size

  tick >= (if steps == 0 { 0 } else { start_of(lane, steps - 1) })
    and (steps == lane.run.floor.steps.size or tick < start_of(lane, steps))
}

// A suitcase goes from one waypoint to the next in a straight line, at a steady speed.
pub data Waypoint { tick: Int, cell: Cell }

// Returns each suitcase's waypoints.
pub fn journeys(lane: Lane) -> List<List<Waypoint>> {
  var all = List<List<Waypoint>>()
  for suitcase in 0..lane.run.floor.size() {
    all.push([Waypoint { tick: 0, cell: cell_of(belt(suitcase)) }])
  }

  for index, step in lane.run.floor.steps {
    start = tick_of(lane.tallies[index])
    beats = lane.tallies[index + 1].work() - lane.tallies[index].work()
    match step {
      :compare(_, _) => {}
      :carry(trip) => follow(edit all[trip.suitcase], carry_route(trip.from, trip.to), start, beats)
      :swap(one, other) => {
        (over, under) = swap_routes(one.from.column, other.from.column)
        follow(edit all[one.suitcase], over, start, beats)
        follow(edit all[other.suitcase], under, start, beats)
      }
    }
  }

  all
}

fn follow(edit journey: List<Waypoint>, route: Route, start: Int, beats: Int) {
  // A route with just one leg takes the whole step over it, so it sets off as its counter goes up.
  is_direct = route[0] == route[1] and route[2] == route[3]
  for index, cell in route {
    if is_direct and index is 1 | 2 { continue }
    journey.push(Waypoint { tick: start + route_ticks[index] * beats, cell })
  }
}

// The reading that's on show at a tick.
spec fn reading_at(changes: [(Int, Int)], tick: Int) -> Int? {
  (since, reading) = try changes.last()
  if since <= tick { reading } else { reading_at(changes[..changes.size - 1], tick) }
}

// A counter goes up as each step begins. Returns its readings, and when each one appears.
pub fn readings(lane: Lane, counter: Counter) -> List<(Int, Int)> {
  claim every begun in 0..lane.tallies.size {
    every tick: Int {
      if have_begun(lane, begun, tick) {
        reading_at(result, tick) is some(reading)
          and reading == counter.total(lane.run.floor.steps[..begun])
      }
    }
  }

  claim every at in 1..result.size { result[at - 1].0 < result[at].0 }

  var changes: List<(Int, Int)> = [(0, 0)]
  for index in 1..lane.tallies.size {
    invariant changes.last() is some((since, reading))
      and since < start_of(lane, index - 1)
      and reading == lane.tallies[index - 1].on(counter)
    invariant every at in 1..changes.size { changes[at - 1].0 < changes[at].0 }
    invariant every begun in 0..index {
      every tick: Int {
        if have_begun(lane, begun, tick) {
          reading_at(changes, tick) == lane.tallies[begun].on(counter)
        }
      }
    }

    proof steps_take_turns(lane, index - 1)
    (before, after) = (lane.tallies[index - 1], lane.tallies[index])
    if after.on(counter) != before.on(counter) {
      changes.push((tick_of(before), after.on(counter)))
    }
  }

  changes
}

// A step takes a beat, or two if it's a swap, and no earlier step begins after it.
proof fn steps_take_turns(lane: Lane, step: Size) {
  require step < lane.run.floor.steps.size
  claim start_of(lane, step + 1)
    == start_of(lane, step)
      + ticks_per_beat * if lane.run.floor.steps[step] is :swap(_, _) { 2 } else { 1 }
  claim every earlier in 0..step + 1 { start_of(lane, earlier) <= start_of(lane, step) }
}

// A comparison goes dark before its beat ends, so that two in a row are seen as two.
pub data Comparison { start: Int, end: Int, one: Standing, other: Standing }

pub fn comparisons(lane: Lane) -> List<Comparison> {
  spec steps = lane.run.floor.steps
  claim result.size == Counter.comparisons.total(steps)
  claim every index, step in steps {
    if step is :compare(one, other) {
      result.get(lane.tallies[index].comparisons) is some(shown)
        and shown.one == one
        and shown.other == other
        and start_of(lane, index) == shown.start < shown.end < start_of(lane, index + 1)
    }
  }

  var found = List<Comparison>()
  for index, step in lane.run.floor.steps {
    :compare(one, other) = step else continue
    start = tick_of(lane.tallies[index])
    found.push(Comparison { start, end: start + ticks_per_beat * 4 / 5, one, other })
  }

  found
}
