// The five sorting methods, each written as work on a Floor.
part methods_terms

import ./floor { Area, Floor, Spot, belt, holding }
import ./luggage { Suitcase }

pub table Method | title: Str       | idea: Str {
  insertion      | "Insertion sort" | "Slot each case in among those before it"
  selection      | "Selection sort" | "Find the lightest left, swap it forward"
  merge          | "Merge sort"     | "Sort each half, then merge the two"
  heap           | "Heap sort"      | "Pull the heaviest off a heap, in turn"
  quick          | "Quick sort"     | "Split around the last case, and repeat"
}

// The title as it heads a column or labels a line, such as "Merge".
pub fn Method.short_title(self) -> Text { @title.trim_suffix(" sort") }

// One method's finished work on some luggage.
pub type Run {
  pub readonly method: Method,
  pub readonly floor: Floor,
  pub readonly order: List<Size>,  // the suitcases on the belt at the end, from left to right
}
  claim @order.size == @floor.spots.size
  claim every column, suitcase in @order {
    suitcase < @order.size and @floor.spots[suitcase] == belt(column)
  }
  claim every suitcase, spot in @floor.spots {
    spot.area is :belt and @order[spot.column] == suitcase
  }
  claim every right in 0..@order.size {
    every left in 0..right {
      @floor.suitcases[@order[left]].weight <= @floor.suitcases[@order[right]].weight
    }
  }
  claim if @method is :insertion | :merge { is_stably_sorted(@floor, :belt, 0, @order.size) }
  claim if @method is :selection | :quick { keeps_lightest_in_order(@floor) }

pub fn Method.run(self, suitcases: [Suitcase]) -> Run {
  claim result.method == self and result.floor.suitcases == suitcases
  claim never panics except ["deep recursion"]
  claim terminates

  var floor = Floor.new(copy suitcases)
  match self {
    :insertion => insertion_sort(edit floor)
    :selection => selection_sort(edit floor)
    :merge => merge_sort(edit floor, 0, suitcases.size)
    :heap => heap_sort(edit floor)
    :quick => quick_sort(edit floor)
  }

  order = floor.belt_order()
  Run { method: self, floor, order }
}

// A suitcase is only lifted off the belt once it's known to be out of place.
fn insertion_sort(edit floor: Floor) {
  proved require is_all_on_belt(floor) and is_untouched(floor, 0, floor.size())
  claim floor.suitcases == old floor.suitcases and is_all_on_belt(floor)
  claim is_stably_sorted(floor, :belt, 0, floor.size())

  for next in 1..floor.size() {
    invariant floor.suitcases == old floor.suitcases and is_all_on_belt(floor)
    invariant is_stably_sorted(floor, :belt, 0, min(next, floor.size()))
    invariant is_untouched(floor, next, floor.size())
    invariant every column in 0..min(next, floor.size()) { floor.on(belt(column)) < next }

    floor.focus_on(0, next + 1)
    if floor.is_heavier(belt(next - 1), belt(next)) { slot_in(edit floor, next) }
  }
}

// Lifts a suitcase, slides the heavier ones before it along, and puts it down in the gap.
fn slot_in(edit floor: Floor, next: Size) {
  proved require is_all_on_belt(floor) and 0 < next < floor.size()
  proved require floor.grams_on(belt(next - 1)) > floor.grams_on(belt(next))
  claim floor.suitcases == old floor.suitcases and is_all_on_belt(floor)
  claim any gap in 0..next { is_slotted_in(old floor, floor, next, gap) }

  bay = holding(floor.size() / 2)
  floor.carry(belt(next), bay)
  var gap = next
  loop {
    invariant 0 < gap <= next and floor.suitcases == old floor.suitcases
    invariant floor.on(bay) == (old floor).on(belt(next)) and not floor.is_taken(belt(gap))
    invariant every column in gap + 1..next + 1 {
      floor.on(belt(column)) == (old floor).on(belt(column - 1))
    }

    invariant every spot: Spot {
      spot == bay
        or (spot.area is :belt and gap <= spot.column <= next)
        or floor.on(spot) == (old floor).on(spot)
    }

    invariant floor.grams_on(belt(gap - 1)) > floor.grams_on(bay)

    floor.carry(belt(gap - 1), belt(gap))
    gap -= 1
    if gap == 0 or not floor.is_heavier(belt(gap - 1), bay) { break }
  }

  floor.carry(bay, belt(gap))
  prove is_slotted_in(old floor, floor, next, gap)
}

fn selection_sort(edit floor: Floor) {
  proved require is_all_on_belt(floor) and keeps_lightest_in_order(floor)
  claim floor.suitcases == old floor.suitcases and is_all_on_belt(floor)
  claim is_sorted(floor, 0, floor.size()) and keeps_lightest_in_order(floor)

  for front in 0..floor.size() - 1 {
    invariant floor.suitcases == old floor.suitcases and is_all_on_belt(floor)
    invariant keeps_lightest_in_order(floor)
    invariant every right in 0..floor.size() {
      every left in 0..min(front, right) {
        floor.grams_on(belt(left)) <= floor.grams_on(belt(right))
      }
    }

    floor.focus_on(front, floor.size())
    var lightest = front
    spec searched = floor
    for column in front + 1..floor.size() {
      invariant front <= lightest < column and floor.suitcases == old floor.suitcases
      invariant every spot: Spot { floor.on(spot) == searched.on(spot) }
      invariant every seen in front..lightest {
        floor.grams_on(belt(lightest)) < floor.grams_on(belt(seen))
      }

      invariant every seen in front..column {
        floor.grams_on(belt(lightest)) <= floor.grams_on(belt(seen))
      }

      if floor.is_heavier(belt(lightest), belt(column)) { lightest = column }
    }

    floor.swap(front, lightest)
  }
}

fn merge_sort(edit floor: Floor, start: Size, end: Size) {
  proved require is_all_on_belt(floor)
    and start <= end <= floor.size()
    and is_untouched(floor, start, end)
  claim floor.suitcases == old floor.suitcases and is_all_on_belt(floor)
  claim is_stably_sorted(floor, :belt, start, end) and has_own_suitcases(floor, :belt, start, end)
  claim is_same_outside(old floor, floor, start, end)
  decreases end - start

  if end - start < 2 { return }
  middle = (start + end) / 2
  merge_sort(edit floor, start, middle)
  merge_sort(edit floor, middle, end)
  floor.focus_on(start, end)
  set_aside(edit floor, start, end)
  merge(edit floor, start, middle, end)
}

fn set_aside(edit floor: Floor, start: Size, end: Size) {
  proved require is_all_on_belt(floor) and start <= end <= floor.size()
  claim floor.suitcases == old floor.suitcases and is_set_aside(old floor, floor, start, end)

  for column in start..end {
    invariant floor.suitcases == old floor.suitcases
      and is_set_aside(old floor, floor, start, column)

    floor.carry(belt(column), holding(column))
  }
}

// Carries two sorted halves from the holding area back to the belt.
fn merge(edit floor: Floor, start: Size, middle: Size, end: Size) {
  proved require start <= middle <= end <= floor.size()
  proved require every spot: Spot {
    floor.is_taken(spot)
      == (spot.column < floor.size() and (spot.area is :holding) == (start <= spot.column < end))
  }

  proved require is_stably_sorted(floor, :holding, start, middle)
    and has_own_suitcases(floor, :holding, start, middle)
  proved require is_stably_sorted(floor, :holding, middle, end)
    and has_own_suitcases(floor, :holding, middle, end)
  claim floor.suitcases == old floor.suitcases and is_all_on_belt(floor)
  claim is_stably_sorted(floor, :belt, start, end) and has_own_suitcases(floor, :belt, start, end)
  claim is_same_outside(old floor, floor, start, end)

  var left = start, right = middle
  for column in start..end {
    invariant floor.suitcases == old floor.suitcases
      and is_same_outside(old floor, floor, start, end)
    invariant start <= left <= middle <= right <= end and column == left + right - middle
    invariant every at: Size {
      floor.on(holding(at))
        == if left <= at < middle or right <= at < end { (old floor).on(holding(at)) } else { -1 }
    }

    invariant every at in column..end { not floor.is_taken(belt(at)) }
    invariant is_stably_sorted(floor, :belt, start, column)
    invariant every done in start..column {
      start <= floor.on(belt(done)) < end
        and (left == middle or belongs_before(floor, belt(done), holding(left)))
        and (right == end or belongs_before(floor, belt(done), holding(right)))
    }

    // A tie goes to the left half, which is what keeps equal weights in order.
    if left == middle or (right < end and floor.is_heavier(holding(left), holding(right))) {
      floor.carry(holding(right), belt(column))
      right += 1
    } else {
      floor.carry(holding(left), belt(column))
      left += 1
    }
  }
}

fn heap_sort(edit floor: Floor) {
  proved require is_all_on_belt(floor)
  claim floor.suitcases == old floor.suitcases and is_all_on_belt(floor)
  claim is_sorted(floor, 0, floor.size())

  size = floor.size()
  floor.focus_on(0, size)
  for root in reverse 0..size / 2 {
    // The heap grows from its leaves toward its top.
    invariant is_heap(floor, root, size)

    sift_down(edit floor, root, size)
  }

  for end in reverse 1..size {
    invariant floor.suitcases == old floor.suitcases and is_all_on_belt(floor)
    invariant is_heap(floor, 0, min(end, size))
      and is_split_at(floor, end)
      and is_sorted(floor, end, size)

    prove every column in 0..end + 1 {
      floor.grams_on(belt(column)) <= floor.grams_on(belt(0))
    } by {
      top_is_heaviest(floor, column, end + 1)
    }

    floor.swap(0, end)
    prove is_split_at(floor, end) and is_sorted(floor, end, size)
    floor.focus_on(0, end)
    sift_down(edit floor, 0, end)
  }
}

fn sift_down(edit floor: Floor, root: Size, end: Size) {
  proved require is_all_on_belt(floor) and root < end <= floor.size()
  proved require is_heap(floor, root + 1, end) and is_split_at(floor, end)
  claim floor.suitcases == old floor.suitcases and is_all_on_belt(floor)
  claim is_heap(floor, root, end) and is_split_at(floor, end)
  claim is_same_outside(old floor, floor, 0, end)

  var parent = root
  while 2 * parent + 1 < end {
    invariant floor.suitcases == old floor.suitcases and is_all_on_belt(floor)
    invariant root <= parent < end
      and is_split_at(floor, end)
      and is_same_outside(old floor, floor, 0, end)

    // Only `parent` may be lighter than its children, and they're no heavier than its own parent.
    invariant parent == root or parent_of(parent) >= root
    invariant every child in 1..end {
      above = if parent_of(child) == parent { parent_of(parent) } else { parent_of(child) }
      above < root
        or (parent == root and parent_of(child) == root)
        or floor.grams_on(belt(child)) <= floor.grams_on(belt(above))
    }

    var child = 2 * parent + 1
    if child + 1 < end and floor.is_heavier(belt(child + 1), belt(child)) { child += 1 }
    if not floor.is_heavier(belt(child), belt(parent)) { return }
    floor.swap(parent, child)
    parent = child
  }
}

// The parts that wait are kept in a list, since sorted luggage would recurse once per suitcase.
fn quick_sort(edit floor: Floor) {
  proved require is_all_on_belt(floor) and keeps_lightest_in_order(floor)
  claim floor.suitcases == old floor.suitcases and is_all_on_belt(floor)
  claim is_sorted(floor, 0, floor.size()) and keeps_lightest_in_order(floor)

  var parts: List<(Size, Size)> = [(0, floor.size())]
  while parts.pop() is some((start, end)) {
    decreases parts.sum(part => 2 * (part.1 - part.0) + 1)

    // The parts don't overlap, and the leftmost is last. Only the inside of a part is out of order.
    invariant every at, part in parts {
      part.0 <= part.1 <= floor.size() and every earlier in 0..at { part.1 <= parts[earlier].0 }
    }

    invariant every column in 0..floor.size() + 1 {
      is_split_at(floor, column) or any part in parts { part.0 < column < part.1 }
    }

    if end - start < 2 { continue }
    pivot = partition(edit floor, start, end)
    parts.push((pivot + 1, end))
    parts.push((start, pivot))
  }
}

// Lomuto's partition, around the last suitcase. Returns the column where that one ends up.
fn partition(edit floor: Floor, start: Size, end: Size) -> Size {
  proved require is_all_on_belt(floor) and start < end <= floor.size()
  proved require is_split_at(floor, start) and is_split_at(floor, end)
  proved require keeps_lightest_in_order(floor)
  claim floor.suitcases == old floor.suitcases and is_all_on_belt(floor)
  claim start <= result < end and is_split_at(floor, result) and is_split_at(floor, result + 1)
  claim keeps_splits_outside(old floor, floor, start, end) and keeps_lightest_in_order(floor)

  floor.focus_on(start, end)
  last = end - 1
  var first_heavier = start
  for column in start..last {
    invariant floor.suitcases == old floor.suitcases and is_all_on_belt(floor)
    invariant start <= first_heavier <= column
      and keeps_splits_outside(old floor, floor, start, end)
    invariant keeps_lightest_in_order(floor)
    invariant every seen in start..column {
      (floor.grams_on(belt(seen)) > floor.grams_on(belt(last))) == (seen >= first_heavier)
    }

    if not floor.is_heavier(belt(column), belt(last)) {
      floor.swap(first_heavier, column)
      first_heavier += 1
    }
  }

  floor.swap(first_heavier, last)
  first_heavier
}
