// Sets a lane's recorded steps out in time.
part timeline_terms

import ./floor { Spot, Standing, Step, belt, is_playable, spot_after }
import ./race { Lane }
import ./routes { Cell, Route, carry_route, cell_of, is_between, needs_room, sweeps, swap_routes }
import ./tally { Counter, Tally }

pub const ticks_per_beat = 20
const beats_before_start = 3

// When a suitcase reaches each cell of its route, in ticks for each beat that the step takes. It
// arrives a little early, so that it's seen to stop before the next step begins.
const route_ticks = [0, 4, 15, 19]

// The tick at which a lane has done this much work, and starts on its next step.
pub fn tick_of(tally: Tally) -> Int { (beats_before_start + tally.work()) * ticks_per_beat }

// A suitcase goes from one waypoint to the next in a straight line, at a steady speed.
pub data Waypoint { tick: Int, cell: Cell }

// Returns each suitcase's waypoints.
pub fn journeys(lane: Lane) -> List<List<Waypoint>> {
  spec steps = lane.run.floor.steps
  claim result.size == lane.run.floor.size()
  claim every tick: Int { are_apart(result, tick) }
  claim every journey in result { stays_in_lane(journey, lane) }
  claim every suitcase, journey in result {
    waits_for_start(journey, suitcase, lane)
      and has_arrived(journey, start_of(lane, steps.size), lane.run.floor.spots[suitcase])
      and every step in 0..steps.size { shows_step(journey, suitcase, lane, step) }
  }

  var all = List<List<Waypoint>>()
  for suitcase in 0..lane.run.floor.size() {
    all.push([Waypoint { tick: 0, cell: cell_of(belt(suitcase)) }])
  }

  for index in 0..lane.run.floor.steps.size {
    invariant every suitcase, journey in all { waits_for_start(journey, suitcase, lane) }

    // Nothing is moving as a step begins, which is why its routes are clear.
    invariant every suitcase, journey in all {
      has_arrived(journey, start_of(lane, index), spot_after(steps[..index], suitcase))
    }

    invariant every suitcase, journey in all {
      every step in 0..index { shows_step(journey, suitcase, lane, step) }
    }

    proof steps_take_turns(lane, index)
    add_step(edit all, lane, index)
  }

  all
}

fn add_step(edit all: List<List<Waypoint>>, lane: Lane, index: Size) {
  spec steps = lane.run.floor.steps
  proved require index < steps.size and all.size == lane.run.floor.size()
  proved require every suitcase, journey in all {
    has_arrived(journey, start_of(lane, index), spot_after(steps[..index], suitcase))
  }

  proved require every journey in all { stays_in_lane(journey, lane) }
  claim all.size == (old all).size and every journey in all { stays_in_lane(journey, lane) }
  claim every tick: Int { tick < start_of(lane, index) or are_apart(all, tick) }
  claim every suitcase, journey in all {
    is_same_before((old all)[suitcase], journey, start_of(lane, index))
      and shows_step(journey, suitcase, lane, index)
      and has_arrived(journey, start_of(lane, index + 1), spot_after(steps[..index + 1], suitcase))
  }

  proof steps_take_turns(lane, index)
  proof playable_throughout(steps, all.size, index + 1)
  start = tick_of(lane.tallies[index])
  beats = lane.tallies[index + 1].work() - lane.tallies[index].work()
  match lane.run.floor.steps[index] {
    :compare(_, _) => {}
    :carry(trip) => follow(edit all[trip.suitcase], carry_route(trip.from, trip.to), start, beats)
    :swap(one, other) => {
      (over, under) = swap_routes(one.from.column, other.from.column)
      follow(edit all[one.suitcase], over, start, beats)
      follow(edit all[other.suitcase], under, start, beats)
    }
  }
}

fn follow(edit journey: List<Waypoint>, route: Route, start: Int, beats: Int) {
  proved require is_continuous(journey) and beats > 0
  proved require journey.last() is some(last) and last.tick < start and last.cell == route[0]
  spec arrival = start + route_ticks[3] * beats
  claim is_continuous(journey)
    and journey.last() is some(last)
    and last.tick == arrival
    and last.cell == route[3]
  claim is_same_before(old journey, journey, start)
  claim every waypoint in journey { (old journey).has(waypoint) or route.has(waypoint.cell) }
  claim every tick in start..arrival {
    every cell: Cell {
      covers(journey, tick, cell) == sweeps(
        route,
        if route[0] == route[1] and route[2] == route[3] {
          1
        } else {
          leg_after(tick - start, beats)
        },
        cell,
      )
    }
  }

  // A route with just one leg takes the whole step over it, so it sets off as its counter goes up.
  is_direct = route[0] == route[1] and route[2] == route[3]
  for index, cell in route {
    if is_direct and index is 1 | 2 { continue }
    journey.push(Waypoint { tick: start + route_ticks[index] * beats, cell })
  }
}

// A counter goes up as each step begins. Returns its readings, and when each one appears.
pub fn readings(lane: Lane, counter: Counter) -> List<(Int, Int)> {
  claim every begun in 0..lane.tallies.size {
    every tick: Int {
      if have_begun(lane, begun, tick) {
        reading_at(result, tick) is some(reading)
          and reading == counter.total(lane.run.floor.steps[..begun])
      }
    }
  }

  claim every at in 1..result.size { result[at - 1].0 < result[at].0 }

  var changes: List<(Int, Int)> = [(0, 0)]
  for index in 1..lane.tallies.size {
    invariant changes.last() is some((since, reading))
      and since < start_of(lane, index - 1)
      and reading == lane.tallies[index - 1].on(counter)
    invariant every begun in 0..index {
      every tick: Int {
        if have_begun(lane, begun, tick) {
          reading_at(changes, tick) == lane.tallies[begun].on(counter)
        }
      }
    }

    proof steps_take_turns(lane, index - 1)
    (before, after) = (lane.tallies[index - 1], lane.tallies[index])
    if after.on(counter) != before.on(counter) {
      changes.push((tick_of(before), after.on(counter)))
    }
  }

  changes
}

// A comparison goes dark before its beat ends, so that two in a row are seen as two.
pub data Comparison { start: Int, end: Int, one: Standing, other: Standing }

pub fn comparisons(lane: Lane) -> List<Comparison> {
  spec steps = lane.run.floor.steps
  claim result.size == Counter.comparisons.total(steps)
  claim every index, step in steps {
    if step is :compare(one, other) {
      result.get(lane.tallies[index].comparisons) is some(shown)
        and shown.one == one
        and shown.other == other
        and start_of(lane, index) == shown.start < shown.end < start_of(lane, index + 1)
    }
  }

  var found = List<Comparison>()
  for index, step in lane.run.floor.steps {
    :compare(one, other) = step else continue
    start = tick_of(lane.tallies[index])
    found.push(Comparison { start, end: start + ticks_per_beat * 4 / 5, one, other })
  }

  found
}
