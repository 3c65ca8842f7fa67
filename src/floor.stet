// The floor of one lane: a belt, with a holding area beside it. The sorting methods compare and
// move suitcases through a Floor, which records each step.
//
// A suitcase is known by its position in the luggage that the teacher gave.
import ./luggage { Suitcase }

pub type Area = belt | holding
pub data Spot { area: Area, column: Size }

pub fn belt(column: Size) -> Spot { Spot { area: :belt, column } }
pub fn holding(column: Size) -> Spot { Spot { area: :holding, column } }

pub data Standing { suitcase: Size, spot: Spot }
pub data Trip { suitcase: Size, from: Spot, to: Spot }

pub type Step =
  | compare(Standing, Standing)
  | carry(Trip)       // to an empty spot
  | swap(Trip, Trip)  // two suitcases on the belt take each other's spots

// From this step on, the method is working on the columns from `start` up to `end`.
pub data Focus { step: Size, start: Size, end: Size }

// Where a suitcase ends up if these steps are played back from the start.
pub spec fn spot_after(steps: [Step], suitcase: Size) -> Spot {
  last = steps.last() else return belt(suitcase)
  match last {
    :carry(trip) if trip.suitcase == suitcase => trip.to
    :swap(trip, _) if trip.suitcase == suitcase => trip.to
    :swap(_, trip) if trip.suitcase == suitcase => trip.to
    else => spot_after(steps[..steps.size - 1], suitcase)
  }
}

// Whether the step is what its name says: a comparison is of two suitcases, a carry goes somewhere,
// and a swap's two suitcases take each other's spots on the belt.
spec fn is_well_formed(step: Step) -> Bool {
  match step {
    :compare(one, other) => one.spot != other.spot
    :carry(trip) => trip.from != trip.to
    :swap(one, other) => one.from.area is :belt
      and other.from.area is :belt
      and one.from != other.from
      and one.to == other.from
      and other.to == one.from
  }
}

// Whether the step finds its suitcases where the earlier steps left them.
spec fn follows_on(step: Step, earlier: [Step], count: Size) -> Bool {
  match step {
    :compare(one, other) => is_at(one.suitcase, one.spot, earlier, count)
      and is_at(other.suitcase, other.spot, earlier, count)
    :carry(trip) => is_at(trip.suitcase, trip.from, earlier, count)
    :swap(one, other) => is_at(one.suitcase, one.from, earlier, count)
      and is_at(other.suitcase, other.from, earlier, count)
  }
}

spec fn is_at(suitcase: Size, spot: Spot, steps: [Step], count: Size) -> Bool {
  suitcase < count and spot == spot_after(steps, suitcase)
}

// After each step, every suitcase has a spot of its own in the lane, and none has jumped there.
pub spec fn is_playable(steps: [Step], count: Size) -> Bool {
  last = steps.last() else return true
  earlier = steps[..steps.size - 1]
  is_playable(earlier, count)
    and is_well_formed(last)
    and follows_on(last, earlier, count)
    and every suitcase in 0..count {
      spot = spot_after(steps, suitcase)
      spot.column < count and every other in 0..suitcase { spot_after(steps, other) != spot }
    }
}

pub type Floor {
  pub readonly suitcases: List<Suitcase>,
  pub readonly spots: List<Spot>,  // by suitcase
  pub readonly steps: List<Step>,
  pub readonly focuses: List<Focus>,
  occupants: Map<Spot, Size>,
}
  claim @spots.size == @suitcases.size
  claim is_playable(@steps, @spots.size)
  claim every suitcase, spot in @spots { spot == spot_after(@steps, suitcase) }
  claim every suitcase, spot in @spots {
    spot.column < @spots.size and @occupants.get(spot) == some(suitcase)
  }
  claim every spot, suitcase in @occupants { suitcase < @spots.size and @spots[suitcase] == spot }

// The suitcase on a spot, or -1 if there's none.
pub spec fn Floor.on(self, spot: Spot) -> Int {
  if @occupants.get(spot) is some(suitcase) { suitcase } else { -1 }
}

pub spec fn Floor.is_taken(self, spot: Spot) -> Bool { @on(spot) >= 0 }

// The weight on a spot in grams, or 0 if it's empty.
pub spec fn Floor.grams_on(self, spot: Spot) -> Int {
  if @suitcases.get(@on(spot)) is some(suitcase) { suitcase.weight.units } else { 0 }
}

pub fn Floor.new(take suitcases: List<Suitcase>) -> Floor {
  claim result.suitcases == old suitcases and result.steps.is_empty()
  claim every spot: Spot {
    result.on(spot)
      == if spot.area is :belt and spot.column < result.size() { spot.column } else { -1 }
  }

  var spots = List<Spot>(), occupants = Map<Spot, Size>()
  for suitcase in 0..suitcases.size {
    spots.push(belt(suitcase))
    occupants[belt(suitcase)] = suitcase
  }

  Floor { suitcases, spots, steps: [], focuses: [], occupants }
}

pub fn Floor.size(self) -> Size { @suitcases.size }

pub fn Floor.suitcase_at(self, spot: Spot) -> Size {
  proved require @is_taken(spot)
  claim result < @spots.size and @spots[result] == spot
  claim never panics

  @occupants.get(spot) else panic("a method only reaches for a spot that has a suitcase")
}

// This is only a hint for the viewer, so it doesn't count as work.
pub fn Floor.focus_on(edit self, start: Size, end: Size) {
  require start <= end <= @size()

  @focuses.push(Focus { step: @steps.size, start, end })
}

// Compares the suitcases on two spots.
pub fn Floor.is_heavier(edit self, one: Spot, other: Spot) -> Bool {
  require one != other
  proved require @is_taken(one) and @is_taken(other)
  claim @steps.size == (old @steps).size + 1 and (old @steps).is_prefix_of(@steps)
  claim @steps.last() is some(:compare(a, b)) and a.spot == one and b.spot == other
  claim result == (@grams_on(one) > @grams_on(other))
  claim @suitcases == old @suitcases and identical(@occupants, old @occupants)

  first = Standing { suitcase: @suitcase_at(one), spot: one }
  second = Standing { suitcase: @suitcase_at(other), spot: other }
  @steps.push(:compare(first, second))
  @suitcases[first.suitcase].weight > @suitcases[second.suitcase].weight
}

pub fn Floor.is_free(self, spot: Spot) -> Bool {
  spot.column < @size() and not @occupants.has(spot)
}

pub fn Floor.carry(edit self, from: Spot, to: Spot) {
  require @is_free(to)
  proved require @is_taken(from)
  claim @steps == old @steps + [:carry(Trip { suitcase: (old self).on(from), from, to })]
  claim @suitcases == old @suitcases
  claim every spot: Spot {
    @on(spot)
      == if spot == from {
        -1
      } else {
        (old self).on(if spot == to { from } else { spot })
      }
  }

  suitcase = @suitcase_at(from)
  _ = @occupants.swap_remove(from)
  @occupants[to] = suitcase
  @spots[suitcase] = to
  @steps.push(:carry(Trip { suitcase, from, to }))
}

// Swaps the suitcases in two columns of the belt. One that's swapped with itself doesn't move.
pub fn Floor.swap(edit self, left: Size, right: Size) {
  proved require @is_taken(belt(left)) and @is_taken(belt(right))
  claim @steps.size == (old @steps).size + if left == right { 0 } else { 1 }
  claim @suitcases == old @suitcases
  claim every spot: Spot {
    @on(spot) == (old self).on(
      if spot == belt(left) { belt(right) } else if spot == belt(right) { belt(left) } else { spot }
    )
  }

  if left == right { return }
  one = Trip { suitcase: @suitcase_at(belt(left)), from: belt(left), to: belt(right) }
  other = Trip { suitcase: @suitcase_at(belt(right)), from: belt(right), to: belt(left) }
  @occupants[one.to] = one.suitcase
  @occupants[other.to] = other.suitcase
  @spots[one.suitcase] = one.to
  @spots[other.suitcase] = other.to
  @steps.push(:swap(one, other))
}

// Returns the suitcases from left to right.
pub fn Floor.belt_order(self) -> List<Size> {
  require @spots.all(spot => spot.area is :belt)
  proved require every column in 0..@size() { @is_taken(belt(column)) }
  claim result.size == @spots.size
  claim every column, suitcase in result { suitcase == @on(belt(column)) }

  List.filled_by(@size(), column => @suitcase_at(belt(column)))
}
