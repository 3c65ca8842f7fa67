// Shows each comparison: a light on both suitcases, and a wire between them that carries the sign.
import markup
import ./animation { Key, Playback, Point }
import ./layout { Layout, cell_height, cell_width }
import ./luggage { Suitcase }
import ./race { Lane }
import ./routes { cell_of }
import ./timeline { Comparison, comparisons }

// The point of the sign is toward the lighter suitcase.
table Sign | symbol: Str {
  left     | "<"
  right    | ">"
  up       | "∧"
  down     | "∨"
  equal    | "="
}

fn sign_of(comparison: Comparison, suitcases: [Suitcase]) -> Sign {
  (one, other) = (comparison.one, comparison.other)
  if suitcases[one.suitcase].weight == suitcases[other.suitcase].weight { return :equal }
  (lighter, heavier) = if suitcases[one.suitcase].weight < suitcases[other.suitcase].weight {
    (one.spot, other.spot)
  } else {
    (other.spot, one.spot)
  }

  if lighter.column < heavier.column { return :left }
  if lighter.column > heavier.column { return :right }
  if lighter.area is :belt { :up } else { :down }
}

// The first comparison's value is in place from the start, while the lights are still off.
fn keys_for<T>(shown: [Comparison], value: fn(Comparison) -> T) -> List<Key<T>> {
  List.filled_by(shown.size, at => Key {
    tick: if at == 0 { 0 } else { shown[at].start },
    value: value(shown[at]),
  })
}

// The wire runs along the lower aisle, which both the belt and the holding area open onto.
fn wire(comparison: Comparison, layout: Layout) -> List<Point> {
  from = layout.center(cell_of(comparison.one.spot))
  to = layout.center(cell_of(comparison.other.spot))
  y = layout.top_of(:lower_aisle) + cell_height / 2
  [from, Point { x: from.x, y }, Point { x: to.x, y }, to]
}

fn light(corners: [Key<Point>], playback: Playback) -> Html {
  """
    <rect class="light" y="-3" width="{cell_width}" height="{cell_height}" rx="9">{playback.jump(corners)}</rect>
    """
}

pub fn draw(lane: Lane, layout: Layout, playback: Playback) -> Html {
  shown = comparisons(lane)
  if shown.is_empty() { return "" }

  var lit: List<Key<Bool>> = [Key { tick: 0, value: false }]
  for comparison in shown {
    lit.push(Key { tick: comparison.start, value: true })
    lit.push(Key { tick: comparison.end, value: false })
  }

  ones = keys_for(shown, comparison => layout.corner(cell_of(comparison.one.spot)))
  others = keys_for(shown, comparison => layout.corner(cell_of(comparison.other.spot)))
  wires = keys_for(shown, comparison => wire(comparison, layout))
  middles = wires.map(key => Key {
    tick: key.tick,
    value: Point { x: (key.value[1].x + key.value[2].x) / 2, y: key.value[1].y },
  })

  signs = keys_for(shown, comparison => Int(sign_of(comparison, lane.run.floor.suitcases)))
  reel = playback.reel(Sign.all.map(sign => sign.symbol), signs)
  """
    <g class="comparison" opacity="0">{playback.show(lit)}
    <polyline class="wire">{playback.reshape(wires)}</polyline>
    {light(ones, playback)}
    {light(others, playback)}
    <g class="scale">{playback.jump(middles)}<circle r="14"/><g transform="translate(-9 -19)">{reel}</g></g>
    </g>
    """
}
