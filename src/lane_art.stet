// Draws a lane's floor, and everything that moves on it.
import markup
import ./animation { Key, Playback, Point }
import ./comparison_art
import ./layout { Layout, cell_height, cell_width }
import ./race { Lane }
import ./routes { cell_of }
import ./suitcase_art { ground }
import ./timeline { journeys, tick_of }

// Shades the part of the lane that the method is working on, until it finishes.
fn focus(lane: Lane, layout: Layout, playback: Playback) -> Html {
  var keys: List<Key<List<Point>>> = [Key { tick: 0, value: shade(layout, 0, 0) }]
  for part in lane.run.floor.focuses {
    if part.step == lane.run.floor.steps.size { break }
    keys.push(Key {
      tick: tick_of(lane.tallies[part.step]),
      value: shade(layout, part.start, part.end),
    })
  }

  keys.push(Key { tick: tick_of(lane.total()), value: shade(layout, 0, 0) })
  "<polygon class='focus'>{playback.reshape(keys)}</polygon>"
}

fn shade(layout: Layout, start: Size, end: Size) -> List<Point> {
  (left, right, top, bottom) = (start * cell_width, end * cell_width, -5, layout.height() + 5)
  [
    Point { x: left, y: top },
    Point { x: right, y: top },
    Point { x: right, y: bottom },
    Point { x: left, y: bottom },
  ]
}

fn belt(layout: Layout) -> Html {
  top = layout.top_of(:belt) + ground
  """
    <rect class="belt" x="-8" y="{top}" width="{layout.width() + 16}" height="10" rx="5"/>
    <path class="rollers" d="M0 {top + 5}h{layout.width() + 1}"/>
    """
}

fn holding_area(layout: Layout) -> Html {
  first = layout.bays.first() else return ""
  top = layout.top_of(:holding)
  bays: List<Html> = layout.bays.map(column => """
    <rect class="bay" x="{column * cell_width + 2}" y="{top}" width="{cell_width - 4}" height="{cell_height - 4}" rx="6"/>
    """)
  """
    {bays}<text class="sign" transform="translate({first * cell_width - 4} {top + cell_height / 2 - 2}) rotate(-90)">HOLDING</text>
    """
}

// At the finish, lights up the two suitcases that the method is accused over.
fn traded_pair(lane: Lane, layout: Layout, playback: Playback) -> Html {
  :reordered(example) = lane.verdict else return ""
  pair = example.lane_pair()
  lights: List<Html> = [pair.first, pair.second].map(suitcase => {
    corner = layout.corner(cell_of(lane.run.floor.spots[suitcase]))
    "<rect class='traded' x='{corner.x}' y='{corner.y - 3}' width='{cell_width}' height='{cell_height}' rx='9'/>"
  })

  "<g opacity='0'>{playback.show_from(tick_of(lane.total()))}{lights}</g>"
}

// Each suitcase is one element, which is moved but never hidden or copied.
fn suitcases(lane: Lane, layout: Layout, drawings: [Html], playback: Playback) -> List<Html> {
  proved require layout.fits(lane.run.floor)

  claim before Layout.corner(_, cell) { layout.has_room(cell) }

  var groups = List<Html>()
  for suitcase, journey in journeys(lane) {
    keys = journey.map(waypoint => Key { tick: waypoint.tick, value: layout.corner(waypoint.cell) })
    start = keys[0].value
    groups.push("""
      <g class="suitcase" transform="translate({start.x} {start.y})">{drawings[suitcase]}{playback.glide(keys)}</g>

      """)
  }

  groups
}

pub fn draw(lane: Lane, layout: Layout, drawings: [Html], playback: Playback) -> Html {
  proved require layout.fits(lane.run.floor)

  """
    {focus(lane, layout, playback)}{belt(layout)}{holding_area(layout)}
    {comparison_art.draw(lane, layout, playback)}{traded_pair(lane, layout, playback)}
    {suitcases(lane, layout, drawings, playback)}
    """
}
