// Sets a lane's recorded steps out in time.
import ./floor { Standing, belt }
import ./race { Lane }
import ./routes { Cell, Route, carry_route, cell_of, swap_routes }
import ./tally { Tally }

pub const ticks_per_beat = 20
const beats_before_start = 3

// When a suitcase reaches each cell of its route, in ticks for each beat that the step takes. It
// arrives a little early, so that it's seen to stop before the next step begins.
const route_ticks = [0, 4, 15, 19]

// The tick at which a lane has done this much work, and starts on its next step.
pub fn tick_of(tally: Tally) -> Int { (beats_before_start + tally.work()) * ticks_per_beat }

// A suitcase goes from one waypoint to the next in a straight line, at a steady speed.
pub data Waypoint { tick: Int, cell: Cell }

// Returns each suitcase's waypoints.
pub fn journeys(lane: Lane) -> List<List<Waypoint>> {
  var all = List<List<Waypoint>>()
  for suitcase in 0..lane.run.floor.size() {
    all.push([Waypoint { tick: 0, cell: cell_of(belt(suitcase)) }])
  }

  for index, step in lane.run.floor.steps {
    start = tick_of(lane.tallies[index])
    beats = lane.tallies[index + 1].work() - lane.tallies[index].work()
    match step {
      :compare(_, _) => {}
      :carry(trip) => follow(edit all[trip.suitcase], carry_route(trip.from, trip.to), start, beats)
      :swap(one, other) => {
        (over, under) = swap_routes(one.from.column, other.from.column)
        follow(edit all[one.suitcase], over, start, beats)
        follow(edit all[other.suitcase], under, start, beats)
      }
    }
  }

  all
}

fn follow(edit journey: List<Waypoint>, route: Route, start: Int, beats: Int) {
  // A route with just one leg takes the whole step over it, so it sets off as its counter goes up.
  is_direct = route[0] == route[1] and route[2] == route[3]
  for index, cell in route {
    if is_direct and index is 1 | 2 { continue }
    journey.push(Waypoint { tick: start + route_ticks[index] * beats, cell })
  }
}

// A counter goes up as each step begins. Returns its readings, and when each one appears.
pub fn readings(lane: Lane, counter: fn(Tally) -> Int) -> List<(Int, Int)> {
  var changes: List<(Int, Int)> = [(0, 0)]
  for index in 1..lane.tallies.size {
    (before, after) = (lane.tallies[index - 1], lane.tallies[index])
    if counter(after) != counter(before) { changes.push((tick_of(before), counter(after))) }
  }

  changes
}

// A comparison goes dark before its beat ends, so that two in a row are seen as two.
pub data Comparison { start: Int, end: Int, one: Standing, other: Standing }

pub fn comparisons(lane: Lane) -> List<Comparison> {
  var found = List<Comparison>()
  for index, step in lane.run.floor.steps {
    :compare(one, other) = step else continue
    start = tick_of(lane.tallies[index])
    found.push(Comparison { start, end: start + ticks_per_beat * 4 / 5, one, other })
  }

  found
}
