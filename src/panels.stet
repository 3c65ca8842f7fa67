// Draws the panels beside a lane's floor.
import markup
import ./animation { Key, Playback, reel_height, reel_width }
import ./race { Lane }
import ./timeline { readings }

const digits: [Str] = ["0", "1", "2", "3", "4", "5", "6", "7", "8", "9"]

fn counter(name: Str, values: [(Int, Int)], places: Int, y: Int, playback: Playback) -> Html {
  var reels = List<Html>()
  for place in 0..places {
    unit = 10.pow(places - 1 - place)
    var keys = values.map(((tick, value)) => Key { tick, value: value / unit % 10 })
    keys.dedup_by(key => key.value)
    reels.push("""
      <g transform="translate({4 + place * reel_width} 0)">{playback.reel(digits, keys)}</g>
      """)
  }

  width = 8 + places * reel_width
  """
    <g class="counter {name}" transform="translate(20 {y})"><rect width="{width}" height="{reel_height}" rx="6"/>
    {reels}
    <text class="unit" x="{width + 10}" y="23">{name}</text></g>
    """
}

// The method's name and its counters, which have `places` digits each.
pub fn scoreboard(lane: Lane, places: Int, playback: Playback) -> Html {
  """
    <text class="method" x="20" y="42">{lane.run.method.title}</text>
    <text class="idea" x="20" y="64">{lane.run.method.idea}</text>
    {counter("comparisons", readings(lane, tally => tally.comparisons), places, 88, playback)}
    {counter("moves", readings(lane, tally => tally.moves), places, 130, playback)}
    """
}
