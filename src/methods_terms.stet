// The terms that the sorting methods' claims use, and a lemma about heaps.
part of methods

// Every spot on the belt is taken, and the holding area is empty.
spec fn is_all_on_belt(floor: Floor) -> Bool {
  every spot: Spot {
    floor.is_taken(spot) == (spot.area is :belt and spot.column < floor.size())
  }
}

// From `start` up to `end`, the belt runs from lightest to heaviest.
spec fn is_sorted(floor: Floor, start: Size, end: Size) -> Bool {
  every right in start..end {
    every left in start..right { floor.grams_on(belt(left)) <= floor.grams_on(belt(right)) }
  }
}

// The suitcase on one spot is lighter than the other, or weighs the same and arrived first.
spec fn belongs_before(floor: Floor, one: Spot, other: Spot) -> Bool {
  floor.grams_on(one) < floor.grams_on(other)
    or (floor.grams_on(one) == floor.grams_on(other) and floor.on(one) < floor.on(other))
}

// From `start` up to `end`, the area is sorted, with equal weights in the order that they arrived.
spec fn is_stably_sorted(floor: Floor, area: Area, start: Size, end: Size) -> Bool {
  every right in start..end {
    every left in start..right {
      belongs_before(floor, Spot { area, column: left }, Spot { area, column: right })
    }
  }
}

// Those of the belt's suitcases that have the least weight are in the order that they arrived.
spec fn keeps_lightest_in_order(floor: Floor) -> Bool {
  every right in 0..floor.size() {
    every left in 0..right {
      grams = floor.grams_on(belt(left))
      if grams == floor.grams_on(belt(right)) and is_least(floor.suitcases, grams) {
        floor.on(belt(left)) < floor.on(belt(right))
      }
    }
  }
}

pub spec fn is_least(suitcases: [Suitcase], grams: Int) -> Bool {
  every suitcase in suitcases { grams <= suitcase.weight.units }
}

// From `start` up to `end`, the belt's suitcases are where they began.
spec fn is_untouched(floor: Floor, start: Size, end: Size) -> Bool {
  every column in start..end { floor.on(belt(column)) == column }
}

// The suitcase from `next` has gone to `gap`, between one that's no heavier and one that is.
spec fn is_slotted_in(before: Floor, after: Floor, next: Size, gap: Size) -> Bool {
  grams = before.grams_on(belt(next))
  (gap == 0 or before.grams_on(belt(gap - 1)) <= grams)
    and grams < before.grams_on(belt(gap))
    and every column in 0..before.size() {
      source = if column == gap { next } else if gap < column <= next { column - 1 } else { column }
      after.on(belt(column)) == before.on(belt(source))
    }
}

// From `start` up to `end`, the area has the suitcases that began in those columns.
spec fn has_own_suitcases(floor: Floor, area: Area, start: Size, end: Size) -> Bool {
  every column in start..end { start <= floor.on(Spot { area, column }) < end }
}

spec fn is_same_outside(before: Floor, after: Floor, start: Size, end: Size) -> Bool {
  every column: Size {
    start <= column < end or after.on(belt(column)) == before.on(belt(column))
  }
}

// From `start` up to `end`, each suitcase has gone from the belt to the bay beside it.
spec fn is_set_aside(before: Floor, after: Floor, start: Size, end: Size) -> Bool {
  every spot: Spot {
    after.on(spot)
      == if not (start <= spot.column < end) {
        before.on(spot)
      } else if spot.area is :holding {
        before.on(belt(spot.column))
      } else {
        -1
      }
  }
}

// Before `end`, no suitcase from `top` on is lighter than either of its children.
spec fn is_heap(floor: Floor, top: Size, end: Size) -> Bool {
  every child in 1..end {
    parent_of(child) < top or floor.grams_on(belt(child)) <= floor.grams_on(belt(parent_of(child)))
  }
}

spec fn parent_of(child: Size) -> Size { max(child - 1, 0) / 2 }

// No suitcase before this column is heavier than one from it on.
spec fn is_split_at(floor: Floor, column: Size) -> Bool {
  every right in column..floor.size() {
    every left in 0..column { floor.grams_on(belt(left)) <= floor.grams_on(belt(right)) }
  }
}

spec fn keeps_splits_outside(before: Floor, after: Floor, start: Size, end: Size) -> Bool {
  every column in 0..before.size() + 1 {
    if is_split_at(before, column) and not (start < column < end) { is_split_at(after, column) }
  }
}

proof fn top_is_heaviest(floor: Floor, column: Size, end: Size) {
  require is_heap(floor, 0, end) and column < end
  claim floor.grams_on(belt(column)) <= floor.grams_on(belt(0))
  decreases column

  if column > 0 { top_is_heaviest(floor, parent_of(column), end) }
}
