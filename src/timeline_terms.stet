// The terms that the timeline's claims use, and lemmas about a lane's steps.
part of timeline

// The tick at which a step begins, or at which the lane finishes if there are no more steps.
spec fn start_of(lane: Lane, step: Size) -> Int {
  require step <= lane.run.floor.steps.size

  (beats_before_start + lane.tallies[step].comparisons + lane.tallies[step].moves) * ticks_per_beat
}

// Whether just this many of the lane's steps have begun by a tick.
spec fn have_begun(lane: Lane, steps: Size, tick: Int) -> Bool {
  require steps <= lane.run.floor.steps.size

  tick >= (if steps == 0 { 0 } else { start_of(lane, steps - 1) })
    and (steps == lane.run.floor.steps.size or tick < start_of(lane, steps))
}

// Whether any part of the suitcase may be in the cell, at some moment from this tick to the next.
spec fn covers(journey: [Waypoint], tick: Int, cell: Cell) -> Bool {
  last = journey.last() else return false
  if tick >= last.tick { return cell == last.cell }
  earlier = journey[..journey.size - 1]
  previous = earlier.last() else return false
  if tick >= previous.tick {
    is_between(previous.cell, last.cell, cell)
  } else {
    covers(earlier, tick, cell)
  }
}

spec fn stands_on(journey: [Waypoint], tick: Int, spot: Spot) -> Bool {
  every cell: Cell { covers(journey, tick, cell) == (cell == cell_of(spot)) }
}

// It starts at tick 0, and takes some time to reach each waypoint, so it never jumps.
spec fn is_continuous(journey: [Waypoint]) -> Bool {
  journey.size > 0
    and journey[0].tick == 0
    and every at in 1..journey.size { journey[at - 1].tick < journey[at].tick }
}

// The journey is over before this tick, and leaves its suitcase on the spot.
spec fn has_arrived(journey: [Waypoint], tick: Int, spot: Spot) -> Bool {
  is_continuous(journey)
    and journey[journey.size - 1].tick < tick
    and journey[journey.size - 1].cell == cell_of(spot)
}

// No two suitcases are in the same cell, even in part, from this tick to the next.
spec fn are_apart(all: [List<Waypoint>], tick: Int) -> Bool {
  every one in 0..all.size {
    every other in 0..all.size {
      every cell: Cell {
        one == other or not (covers(all[one], tick, cell) and covers(all[other], tick, cell))
      }
    }
  }
}

spec fn waits_for_start(journey: [Waypoint], suitcase: Size, lane: Lane) -> Bool {
  every tick in 0..start_of(lane, 0) { stands_on(journey, tick, belt(suitcase)) }
}

// By the step's last tick, the suitcase stands where the recording has it. If the step doesn't
// move it, it stands there throughout.
spec fn shows_step(journey: [Waypoint], suitcase: Size, lane: Lane, step: Size) -> Bool {
  require step < lane.run.floor.steps.size

  from = spot_after(lane.run.floor.steps[..step], suitcase)
  to = spot_after(lane.run.floor.steps[..step + 1], suitcase)
  (start, end) = (start_of(lane, step), start_of(lane, step + 1))
  stands_on(journey, end - 1, to)
    and (from != to or every tick in start..end { stands_on(journey, tick, to) })
}

spec fn stays_in_lane(journey: [Waypoint], lane: Lane) -> Bool {
  every waypoint in journey { needs_room(lane.run.floor, waypoint.cell) }
}

spec fn is_same_before(journey: [Waypoint], longer: [Waypoint], start: Int) -> Bool {
  every tick: Int {
    every cell: Cell {
      tick >= start or covers(longer, tick, cell) == covers(journey, tick, cell)
    }
  }
}

// Which leg of its route a suitcase is on, so many ticks after it set off.
spec fn leg_after(ticks: Int, beats: Int) -> Int {
  if ticks < route_ticks[1] * beats { 0 } else if ticks < route_ticks[2] * beats { 1 } else { 2 }
}

// The reading that's on show at a tick.
spec fn reading_at(changes: [(Int, Int)], tick: Int) -> Int? {
  (since, reading) = try changes.last()
  if since <= tick { reading } else { reading_at(changes[..changes.size - 1], tick) }
}

proof fn playable_throughout(steps: [Step], count: Size, done: Size) {
  require is_playable(steps, count) and done <= steps.size
  claim is_playable(steps[..done], count)
}

// A step takes a beat, or two if it's a swap, and no earlier step begins after it.
proof fn steps_take_turns(lane: Lane, step: Size) {
  require step < lane.run.floor.steps.size
  claim start_of(lane, step + 1)
    == start_of(lane, step)
      + ticks_per_beat * if lane.run.floor.steps[step] is :swap(_, _) { 2 } else { 1 }
  claim every earlier in 0..step + 1 { start_of(lane, earlier) <= start_of(lane, step) }
}
