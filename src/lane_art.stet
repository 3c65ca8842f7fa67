// Draws a lane's floor, and everything that moves on it.
import markup
import ./animation { Key, Playback }
import ./comparison_art
import ./layout { Layout, cell_height, cell_width }
import ./race { Lane }
import ./suitcase_art { ground }
import ./timeline { journeys }

fn belt(layout: Layout) -> Html {
  top = layout.top_of(:belt) + ground
  """
    <rect class="belt" x="-8" y="{top}" width="{layout.width() + 16}" height="10" rx="5"/>
    <path class="rollers" d="M0 {top + 5}h{layout.width() + 1}"/>
    """
}

fn holding_area(layout: Layout) -> Html {
  first = layout.bays.first() else return ""
  top = layout.top_of(:holding)
  bays: List<Html> = layout.bays.map(column => """
    <rect class="bay" x="{column * cell_width + 2}" y="{top}" width="{cell_width - 4}" height="{cell_height - 4}" rx="6"/>
    """)
  """
    {bays}<text class="sign" transform="translate({first * cell_width - 4} {top + cell_height / 2 - 2}) rotate(-90)">HOLDING</text>
    """
}

// Each suitcase is one element, which is moved but never hidden or copied.
fn suitcases(lane: Lane, layout: Layout, drawings: [Html], playback: Playback) -> List<Html> {
  var groups = List<Html>()
  for suitcase, journey in journeys(lane) {
    keys = journey.map(waypoint => Key { tick: waypoint.tick, value: layout.corner(waypoint.cell) })
    start = keys[0].value
    groups.push("""
      <g class="suitcase" transform="translate({start.x} {start.y})">{drawings[suitcase]}{playback.glide(keys)}</g>

      """)
  }

  groups
}

pub fn draw(lane: Lane, layout: Layout, drawings: [Html], playback: Playback) -> Html {
  """
    {belt(layout)}{holding_area(layout)}
    {comparison_art.draw(lane, layout, playback)}
    {suitcases(lane, layout, drawings, playback)}
    """
}
