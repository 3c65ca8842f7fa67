// Puts the lanes together as one animated SVG.
import markup
import ./animation { Playback }
import ./example { Example }
import ./lane_art
import ./layout { Layout, cell_width }
import ./panels
import ./race { Lane, Race }
import ./suitcase_art { fitted_text }
import ./timeline { tick_of, ticks_per_beat }

pub const style: Html = embed "style.html"

const margin = 16
const header_height = 100
const card_padding = 10
const card_gap = 8
const left_panel_width = 290
const right_panel_width = 220
const beats_after_finish = 10

// A race of more suitcases than this would be too small to read if it were shrunk to fit a window.
const most_that_fit_a_window = 24

pub data Pace { beat: Duration, repeats: Bool }

// Every counter has enough digits for the largest count in the race.
fn counter_places(race: Race) -> Int {
  var largest = 0
  for lane in race.lanes {
    largest = max(largest, max(lane.total().comparisons, lane.total().moves))
  }

  "{largest}".size
}

fn draw(race: Race, drawings: [Html], heading: Str, notes: [Text], pace: Pace) -> Text {
  last_finish = race.lanes.map(lane => tick_of(lane.total())).max() else panic("a race has a lane")
  ticks = last_finish + beats_after_finish * ticks_per_beat
  playback = Playback { ticks, beat: pace.beat, repeats: pace.repeats }
  places = counter_places(race)
  card_width = left_panel_width + race.suitcases.size * cell_width + right_panel_width

  var cards = List<Html>(), top = header_height
  for lane in race.lanes {
    layout = Layout.new(lane.run.floor)
    card_height = layout.height() + 2 * card_padding
    cards.push("""
      <g class="lane" transform="translate({margin} {top})">
      <rect class="card" width="{card_width}" height="{card_height}" rx="12"/>
      {panels.scoreboard(lane, places, playback)}
      <g class="floor" transform="translate({left_panel_width} {card_padding})">
      {lane_art.draw(lane, layout, drawings, playback)}</g>
      <g transform="translate({card_width - right_panel_width} 0)">{panels.finish(race, lane, playback)}</g>
      </g>

      """)
    top += card_height + card_gap
  }

  width = card_width + 2 * margin
  height = top - card_gap + margin
  (shown_width, shown_height) = if race.suitcases.size <= most_that_fit_a_window {
    ("100%", "100%")
  } else {
    ("{width}", "{height}")
  }

  note_lines = List.filled_by(
    notes.size,
    line => fitted_text(notes[line], "note", margin + 4, 66 + 20 * line, 7, card_width),
  )
  picture: Html = """
    <svg xmlns="http://www.w3.org/2000/svg" viewBox="0 0 {width} {height}" width="{shown_width}" height="{shown_height}">
    <title>{heading}</title>
    {style}{animation.reel_window()}
    <rect class="page" width="{width}" height="{height}"/>
    <text class="heading" x="{margin + 4}" y="42">{heading}</text>
    {note_lines}
    {cards}</svg>

    """
  picture.xml()
}

pub fn of_race(race: Race, pace: Pace) -> Text {
  var key = "The pale band is the part being sorted."
  if race.has_ties() { key += " Badges number equal weights as they arrived." }
  notes: List<Text> = ["Weights are in kg. Each comparison or move takes one beat.", key]
  draw(
    race,
    suitcase_art.draw_all(race.suitcases, race.markings),
    "Sorting the Suitcases",
    notes,
    pace,
  )
}

// An example is a race with one lane, which plays the very run that the example was found in. Its
// suitcases look as they do in the full race.
pub fn of_example(race: Race, example: Example, pace: Pace) -> Text {
  drawings = suitcase_art.draw_all(race.suitcases, race.markings)
  suitcases = example.run.floor.suitcases
  markings = example.kept.map(suitcase => race.markings[suitcase])
  kilograms = suitcases[example.pair.first].kilograms()
  (first, second) = race.names(example.lane_pair())
  draw(
    Race { suitcases, markings, lanes: [Lane.new(example.run)] },
    example.kept.map(suitcase => drawings[suitcase]),
    "{example.run.method.title} reorders equal weights",
    [
      "Both cases weigh {kilograms} kg, and {first} arrives before {second}.",
      "Watch which one ends up first.",
    ],
    pace,
  )
}
