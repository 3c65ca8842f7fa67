// Sets a lane's recorded steps out in time.
import ./race { Lane }
import ./routes { Cell, Route, carry_route, cell_of, swap_routes }
import ./floor { belt }
import ./tally { Tally }

pub const ticks_per_beat = 20
const beats_before_start = 3

// When a suitcase reaches each cell of its route, in ticks for each beat that the step takes. It
// arrives a little early, so that it's seen to stop before the next step begins.
const route_ticks = [0, 4, 15, 19]

// The tick at which a lane has done this much work, and starts on its next step.
pub fn tick_of(tally: Tally) -> Int { (beats_before_start + tally.work()) * ticks_per_beat }

// A suitcase goes from one waypoint to the next in a straight line, at a steady speed.
pub data Waypoint { tick: Int, cell: Cell }

// Returns each suitcase's waypoints.
pub fn journeys(lane: Lane) -> List<List<Waypoint>> {
  var all = List<List<Waypoint>>()
  for suitcase in 0..lane.run.floor.size() {
    all.push([Waypoint { tick: 0, cell: cell_of(belt(suitcase)) }])
  }

  for index, step in lane.run.floor.steps {
    start = tick_of(lane.tallies[index])
    beats = lane.tallies[index + 1].work() - lane.tallies[index].work()
    match step {
      :compare(_, _) => {}
      :carry(trip) => follow(edit all[trip.suitcase], carry_route(trip.from, trip.to), start, beats)
      :swap(one, other) => {
        (over, under) = swap_routes(one.from.column, other.from.column)
        follow(edit all[one.suitcase], over, start, beats)
        follow(edit all[other.suitcase], under, start, beats)
      }
    }
  }

  all
}

fn follow(edit journey: List<Waypoint>, route: Route, start: Int, beats: Int) {
  for index, cell in route {
    journey.push(Waypoint { tick: start + route_ticks[index] * beats, cell })
  }
}
