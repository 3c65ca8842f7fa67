// Where things go along a chart's axes.

// A linear scale from zero to `end`, with a tick at each multiple of `step`.
pub data Axis { end: Int, step: Int } where end > 0 and step > 0

// Returns the smallest of 1, 2, 5, 10, 20 and so on that fits in `span` at most `most_steps` times.
fn round_step(span: Int, most_steps: Size) -> Int {
  var power = 1
  loop {
    for step in [power, 2 * power, 5 * power] {
      if span / step <= most_steps { return step }
    }

    power *= 10
  }
}

pub fn Axis.ending_at(end: Int, most_steps: Size) -> Axis {
  Axis { end, step: round_step(end, most_steps) }
}

// Returns an axis that ends on the first tick above `largest`, so it has a length even if that's 0.
pub fn Axis.beyond(largest: Size, most_steps: Size) -> Axis {
  step = round_step(largest, most_steps - 1)
  Axis { end: (largest / step + 1) * step, step }
}

pub fn Axis.ticks(self) -> List<Int> { List.filled_by(@end / @step + 1, at => at * @step) }

// How far a value is along this axis, if that's drawn `length` long.
pub fn Axis.distance(self, value: Int, length: Int) -> F64 { F64(value * length) / F64(@end) }

// Returns a height from 0 to `ceiling` for each label, at least `gap` above the one before it. A
// label gets the height that it wants, unless that would crowd the others.
pub fn spread(wanted: [Int], gap: Size, ceiling: Size) -> List<Int> {
  require (wanted.size - 1) * gap <= ceiling
  claim result.size == wanted.size
  claim every at, height in result {
    0 <= height <= ceiling and every below in 0..at { result[below] + gap <= height }
  }

  var heights = List<Int>(), lowest = 0
  for at, height in wanted {
    highest = ceiling - (wanted.size - 1 - at) * gap
    placed = height.clamp(lowest, highest)
    heights.push(placed)
    lowest = placed + gap
  }

  heights
}
