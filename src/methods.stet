// The five sorting methods, each written as work on a Floor.
import ./floor { Floor, belt, holding }
import ./luggage { Suitcase }

pub table Method | title: Str       | idea: Str {
  insertion      | "Insertion sort" | "Slot each case in among those before it"
  selection      | "Selection sort" | "Find the lightest left, swap it forward"
  merge          | "Merge sort"     | "Sort each half, then merge the two"
  heap           | "Heap sort"      | "Pull the heaviest off a heap, in turn"
  quick          | "Quick sort"     | "Split around the last case, and repeat"
}

// One method's finished work on some luggage.
pub type Run {
  pub readonly method: Method,
  pub readonly floor: Floor,
  pub readonly order: List<Size>,  // the suitcases on the belt at the end, from left to right
}
  claim @order.size == @floor.spots.size
  claim every column, suitcase in @order {
    suitcase < @order.size and @floor.spots[suitcase] == belt(column)
  }
  claim every suitcase, spot in @floor.spots {
    spot.area is :belt and @order[spot.column] == suitcase
  }
  claim every right in 0..@order.size {
    every left in 0..right {
      @floor.suitcases[@order[left]].weight <= @floor.suitcases[@order[right]].weight
    }
  }

pub fn Method.run(self, suitcases: [Suitcase]) -> Run {
  claim result.method == self and result.floor.suitcases == suitcases

  var floor = Floor.new(copy suitcases)
  match self {
    :insertion => insertion_sort(edit floor)
    :selection => selection_sort(edit floor)
    :merge => merge_sort(edit floor, 0, suitcases.size)
    :heap => heap_sort(edit floor)
    :quick => quick_sort(edit floor)
  }

  order = floor.belt_order()
  weights = order.map(suitcase => suitcases[suitcase].weight)
  if not weights.is_sorted() { panic("{@title} left the belt out of order") }
  Run { method: self, floor, order }
}

// A suitcase is only lifted off the belt once it's known to be out of place.
fn insertion_sort(edit floor: Floor) {
  bay = holding(floor.size() / 2)
  for next in 1..floor.size() {
    floor.focus_on(0, next + 1)
    if not floor.is_heavier(belt(next - 1), belt(next)) { continue }
    floor.carry(belt(next), bay)
    var gap = next
    loop {
      floor.carry(belt(gap - 1), belt(gap))
      gap -= 1
      if gap == 0 or not floor.is_heavier(belt(gap - 1), bay) { break }
    }

    floor.carry(bay, belt(gap))
  }
}

fn selection_sort(edit floor: Floor) {
  for front in 0..floor.size() - 1 {
    floor.focus_on(front, floor.size())
    var lightest = front
    for column in front + 1..floor.size() {
      if floor.is_heavier(belt(lightest), belt(column)) { lightest = column }
    }

    floor.swap(front, lightest)
  }
}

fn merge_sort(edit floor: Floor, start: Size, end: Size) {
  claim floor.suitcases == old floor.suitcases

  if end - start < 2 { return }
  middle = (start + end) / 2
  merge_sort(edit floor, start, middle)
  merge_sort(edit floor, middle, end)

  floor.focus_on(start, end)
  for column in start..end { floor.carry(belt(column), holding(column)) }
  var left = start, right = middle
  for column in start..end {
    // A tie goes to the left half, which is what keeps equal weights in order.
    if left == middle or (right < end and floor.is_heavier(holding(left), holding(right))) {
      floor.carry(holding(right), belt(column))
      right += 1
    } else {
      floor.carry(holding(left), belt(column))
      left += 1
    }
  }
}

fn heap_sort(edit floor: Floor) {
  size = floor.size()
  floor.focus_on(0, size)
  for root in reverse 0..size / 2 { sift_down(edit floor, root, size) }
  for end in reverse 1..size {
    floor.swap(0, end)
    floor.focus_on(0, end)
    sift_down(edit floor, 0, end)
  }
}

fn sift_down(edit floor: Floor, root: Size, end: Size) {
  var parent = root
  while 2 * parent + 1 < end {
    var child = 2 * parent + 1
    if child + 1 < end and floor.is_heavier(belt(child + 1), belt(child)) { child += 1 }
    if not floor.is_heavier(belt(child), belt(parent)) { return }
    floor.swap(parent, child)
    parent = child
  }
}

// The parts that wait are kept in a list, since sorted luggage would recurse once per suitcase.
fn quick_sort(edit floor: Floor) {
  var parts: List<(Size, Size)> = [(0, floor.size())]
  while parts.pop() is some((start, end)) {
    if end - start < 2 { continue }
    pivot = partition(edit floor, start, end)
    parts.push((pivot + 1, end))
    parts.push((start, pivot))
  }
}

// Lomuto's partition, around the last suitcase. Returns the column where that one ends up.
fn partition(edit floor: Floor, start: Size, end: Size) -> Size {
  floor.focus_on(start, end)
  last = end - 1
  var first_heavier = start
  for column in start..last {
    if not floor.is_heavier(belt(column), belt(last)) {
      floor.swap(first_heavier, column)
      first_heavier += 1
    }
  }

  floor.swap(first_heavier, last)
  first_heavier
}
