// Draws the panels beside a lane's floor.
import markup
import ./animation { Key, Playback, Point, reel_height, reel_width }
import ./race { Lane, Race }
import ./suitcase_art { fitted_text }
import ./tally { Counter, Tally }
import ./timeline { readings, tick_of }

const digits: [Str] = ["0", "1", "2", "3", "4", "5", "6", "7", "8", "9"]

fn odometer(lane: Lane, counter: Counter, places: Int, y: Int, playback: Playback) -> Html {
  values = readings(lane, counter)
  var reels = List<Html>()
  for place in 0..places {
    unit = 10.pow(places - 1 - place)
    var keys = values.map(((tick, value)) => Key { tick, value: value / unit % 10 })
    keys.dedup_by(key => key.value)
    reels.push("""
      <g transform="translate({4 + place * reel_width} 0)">{playback.reel(digits, keys)}</g>
      """)
  }

  width = 8 + places * reel_width
  """
    <g class="counter {counter.name}" transform="translate(20 {y})"><rect width="{width}" height="{reel_height}" rx="6"/>
    {reels}
    <text class="unit" x="{width + 10}" y="23">{counter.name}</text></g>
    """
}

// The method's name and its counters, which have `places` digits each.
pub fn scoreboard(lane: Lane, places: Int, playback: Playback) -> Html {
  """
    <text class="method" x="20" y="42">{lane.run.method.title}</text>
    <text class="idea" x="20" y="64">{lane.run.method.idea}</text>
    {odometer(lane, :comparisons, places, 88, playback)}
    {odometer(lane, :moves, places, 130, playback)}
    """
}

const track_length = 160

// A runner heads for the flag, and gets there as the lane finishes.
fn track(lane: Lane, playback: Playback) -> Html {
  var keys: List<Key<Point>> = [Key { tick: 0, value: Point { x: 0, y: 0 } }]
  if lane.total().work() > 0 {
    keys.push(Key { tick: tick_of(Tally {}), value: Point { x: 0, y: 0 } })
  }

  keys.push(Key { tick: tick_of(lane.total()), value: Point { x: track_length, y: 0 } })
  """
    <g transform="translate(32 40)"><path class="track" d="M0 0h{track_length}v-26"/>
    <path class="flag" d="M{track_length} -26h5v15h-5zm10 0h5v15h-5zm-10 5h20v5h-20z"/>
    <circle class="runner" r="6">{playback.glide(keys)}</circle></g>
    """
}

// The amber and the gray aren't in the style sheet, since that would change the files of runs
// without --luck.
fn verdict(race: Race, lane: Lane) -> Html {
  match lane.verdict {
    :no_ties => ""
    :kept_in_order =>
      "<text class='verdict kept' x='112' y='150'>Equal weights kept in order</text>"
    :kept_by_luck(_) => """
      <text class="verdict lucky" x="112" y="150" style="fill: #ffb020">Equal weights kept by luck</text>
      """
    :not_tested(_) => """
      <text class="verdict untested" x="112" y="150" style="fill: #b4b4b4">Equal weights not tested</text>
      """
    :reordered(example) => {
      (first, second) = race.names(example.lane_pair())
      passed = "{second} passed {first}"
      """
        <text class="verdict reordered" x="112" y="150">Equal weights reordered</text>
        {fitted_text(passed, "detail", 112, 172, 8, 190)}
        """
    }
  }
}

// The lane's progress, and once it's done, its place and what became of equal weights.
pub fn finish(race: Race, lane: Lane, playback: Playback) -> Html {
  place = if race.lanes.size > 1 { race.place(lane) } else { "Done" }
  """
    {track(lane, playback)}
    <g class="result" opacity="0">{playback.show_from(tick_of(lane.total()))}
    <circle class="medal medal-{place}" cx="112" cy="94" r="32"/><text class="place" x="112" y="101">{place}</text>
    {verdict(race, lane)}</g>
    """
}
