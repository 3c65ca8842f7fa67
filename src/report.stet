// What the command prints, and the growth table as a spreadsheet.
import unicode
import ./example { Example }
import ./floor { Spot }
import ./growth { Growth }
import ./race { Lane, Race }
import ./ties { Pair }

// The files that a run saved, in the order that they're listed.
pub data Saved { folder: Path, names: List<Text> }

// Prints a piece at a time, since the steps of a long race take hundreds of megabytes.
pub fn of_race<E>(race: Race, with_steps: Bool, saved: Saved, print: fn([u8]) fails E) {
  if with_steps {
    for lane in race.lanes { print("{step_list(lane)}\n") }
  }

  print("{scoreboard(race)}\n")
  for lane in race.lanes {
    if explanation(lane) is some(words) { print("{words}\n") }
  }

  print(saved_files(saved))
}

pub fn of_growth<E>(growth: Growth, saved: Saved, print: fn([u8]) fails E) {
  print("{growth_table(growth)}\n")
  print(saved_files(saved))
}

// A lane that kept the order proves nothing about other luggage, so it isn't called stable.
fn verdict(lane: Lane) -> Str {
  match lane.verdict {
    :no_ties => "none"
    :kept_in_order => "kept in order"
    :kept_by_luck(_) => "kept by luck"
    :not_tested(_) => "not tested"
    :reordered(_) => "reordered"
  }
}

fn scoreboard(race: Race) -> Text {
  var rows: List<List<Text>> = [["Place", "Method", "Comparisons", "Moves", "Equal weights"]]
  for lane in race.lanes {
    total = lane.total()
    rows.push([
      race.place(lane),
      lane.run.method.title,
      "{total.comparisons}",
      "{total.moves}",
      verdict(lane),
    ])
  }

  unicode.format_table(rows, [:left, :left, :right, :right, :left])
}

// The number is the suitcase's position in the luggage, which tells apart two with the same label.
fn numbered(example: Example, suitcase: Size) -> Text {
  "#{example.kept[suitcase] + 1} {example.run.floor.suitcases[suitcase].label()}"
}

fn passing(example: Example) -> Text {
  "{numbered(example, example.pair.second)} ahead of {numbered(example, example.pair.first)}"
}

fn before_and_after(example: Example) -> Text {
  run = example.run
  before = List.filled_by(run.order.size, suitcase => numbered(example, suitcase))
  after = run.order.map(suitcase => numbered(example, suitcase))
  "  before  {before.join(", ")}\n  after   {after.join(", ")}\n"
}

fn accusation(example: Example) -> Text {
  (title, count) = (example.run.method.title, example.kept.size)
  """
    {title} put {passing(example)}. It does so with just these {count}:
    {before_and_after(example)}
    """
}

fn luck(example: Example) -> Text {
  (title, count) = (example.run.method.title, example.kept.size)
  """
    {title} was lucky. It puts {passing(example)}, given these {count}:
    {before_and_after(example)}
    """
}

fn untested(lane: Lane, tie: Pair) -> Text {
  (title, kilograms) = (lane.run.method.title, lane.run.floor.suitcases[tie.first].kilograms())
  "{title} was not tested: no suitcase is lighter than the tie at {kilograms} kg.\n"
}

// What's said of a lane's verdict below the scoreboard.
fn explanation(lane: Lane) -> Text? {
  match lane.verdict {
    :no_ties | :kept_in_order => none
    :kept_by_luck(example) => luck(example)
    :not_tested(tie) => untested(lane, tie)
    :reordered(example) => accusation(example)
  }
}

// Each file is listed with one slash before its name, even if its folder ends in "//" or "/.".
fn saved_files(saved: Saved) -> Text {
  var folder = saved.folder.display()
  while folder.ends_with("/") or folder.ends_with("/.") { _ = folder.pop() }
  saved.names.map(name => "Saved {folder}/{name}\n").join("")
}

fn spot_name(spot: Spot) -> Text { "{spot.area.name} {spot.column + 1}" }

// Lists a lane's steps, each with the counters as they stand after it.
fn step_list(lane: Lane) -> Text {
  suitcases = lane.run.floor.suitcases
  var rows: List<List<Text>> = [["Comparisons", "Moves", lane.run.method.title]]
  for index, step in lane.run.floor.steps {
    words = match step {
      :compare(one, other) =>
        "compare {suitcases[one.suitcase].label()} with {suitcases[other.suitcase].label()}"
      :carry(trip) => "move {suitcases[trip.suitcase].label()} to {spot_name(trip.to)}"
      :swap(one, other) =>
        "swap {suitcases[one.suitcase].label()} with {suitcases[other.suitcase].label()}"
    }

    after = lane.tallies[index + 1]
    rows.push(["{after.comparisons}", "{after.moves}", words])
  }

  unicode.format_table(rows, [:right, :right, :left])
}

fn growth_table(growth: Growth) -> Text {
  titles = growth.methods.map(method => method.short_title())
  var lines: List<List<Text>> = [["Order", "Suitcases"] + titles + ["Least work"]]
  for row in growth.rows {
    work: List<Text> = row.totals.map(total => "{total.work()}")
    winners = growth.winners(row).map(method => method.name).join(", ")
    lines.push([row.order.name, "{row.size}"] + work + [winners])
  }

  alignments: List<unicode.Align> = [:left] + List.filled(1 + titles.size, :right)
  "Work is comparisons plus moves.\n{unicode.format_table(lines, alignments)}"
}

pub fn growth_csv(growth: Growth) -> Text {
  var csv = "order,suitcases,method,comparisons,moves\n"
  for row in growth.rows {
    for at, total in row.totals {
      method = growth.methods[at]
      csv.add("{row.order.name},{row.size},{method.name},{total.comparisons},{total.moves}\n")
    }
  }

  csv
}
