// What the command prints.
import unicode
import ./floor { Spot }
import ./race { Lane, Race }

pub fn scoreboard(race: Race) -> Text {
  var rows: List<List<Text>> = [["Place", "Method", "Comparisons", "Moves"]]
  for lane in race.lanes {
    total = lane.total()
    rows.push([race.place(lane), lane.run.method.title, "{total.comparisons}", "{total.moves}"])
  }

  unicode.format_table(rows, [:left, :left, :right, :right])
}

fn spot_name(spot: Spot) -> Text { "{spot.area.name} {spot.column + 1}" }

// Lists a lane's steps, each with the counters as they stand after it.
pub fn step_list(lane: Lane) -> Text {
  suitcases = lane.run.floor.suitcases
  var rows: List<List<Text>> = [["Comparisons", "Moves", lane.run.method.title]]
  for index, step in lane.run.floor.steps {
    words = match step {
      :compare(one, other) =>
        "compare {suitcases[one.suitcase].label()} with {suitcases[other.suitcase].label()}"
      :carry(trip) => "move {suitcases[trip.suitcase].label()} to {spot_name(trip.to)}"
      :swap(one, other) =>
        "swap {suitcases[one.suitcase].label()} with {suitcases[other.suitcase].label()}"
    }

    after = lane.tallies[index + 1]
    rows.push(["{after.comparisons}", "{after.moves}", words])
  }

  unicode.format_table(rows, [:right, :right, :left])
}
