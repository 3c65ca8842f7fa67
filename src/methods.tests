import ./samples { SmallWeight, every_arrangement, weighing }
import ./tally { running_tallies }

// The textbook's methods on a plain list, which shares nothing with the floor.
type Textbook { weights: List<Int>, items: List<Int>, comparisons: Int = 0, moves: Int = 0 }

fn Textbook.is_less(edit self, one: Int, other: Int) -> Bool {
  @comparisons += 1
  @weights[one] < @weights[other]
}

fn Textbook.swap(edit self, one: Int, other: Int) {
  @items.swap(one, other)
  if one != other { @moves += 2 }
}

fn Textbook.insertion(edit self) {
  for next in 1..@items.size {
    var at = next
    while at > 0 and @is_less(@items[at], @items[at - 1]) {
      @items.swap(at, at - 1)
      at -= 1
    }

    // Each one that it passed slides along, and it goes to the holding area and back.
    if at < next { @moves += next - at + 2 }
  }
}

fn Textbook.selection(edit self) {
  for front in 0..@items.size {
    var least = front
    for at in front + 1..@items.size {
      if @is_less(@items[at], @items[least]) { least = at }
    }

    @swap(front, least)
  }
}

fn Textbook.merged(edit self, items: [Int]) -> List<Int> {
  if items.size < 2 { return copy items }
  var left = @merged(items[..items.size / 2]), right = @merged(items[items.size / 2..])
  var merged = List<Int>()
  while left.size > 0 and right.size > 0 {
    merged.push(if @is_less(right[0], left[0]) { right.remove(0) } else { left.remove(0) })
  }

  @moves += 2 * items.size
  merged + left + right
}

fn Textbook.heapify(edit self, root: Int, size: Int) {
  var largest = root
  for child in [2 * root + 1, 2 * root + 2] {
    if child < size and @is_less(@items[largest], @items[child]) { largest = child }
  }

  if largest == root { return }
  @swap(root, largest)
  @heapify(largest, size)
}

fn Textbook.heap(edit self) {
  for root in reverse 0..@items.size { @heapify(root, @items.size) }
  for size in reverse 1..@items.size {
    @swap(0, size)
    @heapify(0, size)
  }
}

fn Textbook.quick(edit self, low: Int, high: Int) {
  if low >= high { return }
  var boundary = low - 1
  for at in low..high {
    if not @is_less(@items[high], @items[at]) {
      boundary += 1
      @swap(boundary, at)
    }
  }

  @swap(boundary + 1, high)
  @quick(low, boundary)
  @quick(boundary + 2, high)
}

fn expect_like_the_textbook(method: Method, weights: [Int]) {
  var book = Textbook { weights: copy weights, items: List.filled_by(weights.size, at => at) }
  match method {
    :insertion => book.insertion()
    :selection => book.selection()
    :merge => book.items = book.merged(book.items)
    :heap => book.heap()
    :quick => book.quick(0, weights.size - 1)
  }

  run = method.run(weighing(weights))
  expect run.order.map(suitcase => Int(suitcase)) == book.items
  expect run.order.map(suitcase => weights[suitcase]) == weights.sorted()
  expect run.floor.steps.count(step => step is :compare(_, _)) == book.comparisons
  expect running_tallies(run.floor.steps).last()?.moves == book.moves
}

test "every arrangement of up to five suitcases is sorted as the textbook does it" {
  method = each(Method.all)
  every_arrangement(each(0..=5), weights => expect_like_the_textbook(method, weights))
}

test "longer luggage is sorted as the textbook does it" (
  method: Method,
  weights: List<SmallWeight>,
) {
  expect_like_the_textbook(method, weights.map(weight => Int(weight)))
}

test "a sorted, reversed, all equal or scrambled planeload is sorted as the textbook does it" {
  stride = each(1, 100, 0, 37)
  expect_like_the_textbook(each(Method.all), List.filled_by(101, at => at * stride % 101 + 1))
}
