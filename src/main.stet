// The command: it reads the options and the luggage, and prints and saves what the rest makes.
import cli
import csv
import io
import system
import ./chart
import ./growth { Growth }
import ./luggage { BagCount, Suitcase }
import ./methods { Method }
import ./starting_order { Order, Seed }
import ./picture { Pace }
import ./race { Race }
import ./report { Saved }

// Races sorting methods on tagged luggage.
data Options {
  suitcases: List<Text>,  // the suitcases in their starting order, such as Ana:12 Ben:7.5
  file: cli.FileOrDash?,  // read them from rows of owner,weight instead
  make: BagCount?,        // race N bags of 1 to N kg instead, shuffled unless --order is given
  growth: BagCount?,      // count the work for 4, 8, 16 and so on up to N bags, and draw no race
  order: Order?,          // rearrange them before the race
  seed: Seed = 1,         // which shuffle to use
  methods: List<Method>,  // race this method (all five, if none is named)
  steps: Bool,            // print every comparison and move
  luck: Bool,             // say when equal weights were kept in order only by luck
  out: cli.File?,         // the folder for the pictures (default: race)
  beat: Beat?,            // how long each comparison or move takes (default: 600ms)
  once: Bool,             // stop at the finish instead of playing again
}
  where is_just_one([suitcases.size > 0, file is not none, make is not none, growth is not none]),
    "give either suitcases, such as Ana:12 Ben:7.5, or just one of --file, --make and --growth",
    growth is none or not steps, "--growth draws no race, so it can't take --steps",
    growth is none or not luck, "--growth draws no race, so it can't take --luck",
    growth is none or beat is none, "--growth draws no race, so it can't take --beat",
    growth is none or not once, "--growth draws no race, so it can't take --once"

Options is cli.Cli {
  suitcases as "SUITCASE", file as "-f --file CSV", methods as "-m --method"
  make as "--make N", growth as "--growth N", order as "--order ORDER", seed as "--seed S"
  out as "-o --out FOLDER"
}

fn is_just_one(given: [Bool]) -> Bool { given.count(is_given => is_given) == 1 }

type Beat = Duration where it >= 1ms, "must be at least 1ms"

// The luggage can't be read or isn't valid.
type Refusal { message: Text }

fn read_csv(path: Path?) -> List<Suitcase> {
  bytes = {
    reader = io.reader_or_stdin(path)
    reader.read_all()
  } catch e {
    fail Refusal { message: "{e}" }
  }

  text = bytes.utf8() else fail Refusal { message: "the file isn't UTF-8 text" }
  suitcases = luggage.from_csv(text) catch csv.ParseError(e) { fail Refusal { message: "{e}" } }
  if suitcases.is_empty() { fail Refusal { message: "the file has no suitcases" } }
  suitcases
}

fn given_luggage(options: Options) -> List<Suitcase> {
  if options.make is some(count) { return luggage.bags(count) }
  if options.file is some(file) { return read_csv(file.path()) }
  luggage.from_arguments(options.suitcases)
}

// Returns the suitcases in their starting order.
fn read_luggage(options: Options) -> List<Suitcase> {
  suitcases = given_luggage(options) catch luggage.InvalidSuitcase(invalid) {
    fail Refusal { message: "{invalid.place}: {invalid.problem.message}" }
  }

  default_order: Order? = if options.make is none { none } else { :shuffled }
  order = options.order else default_order else return suitcases
  order.arrange(suitcases, options.seed)
}

// A method that's named twice gets one lane.
fn entrants(options: Options) -> List<Method> {
  if options.methods.is_empty() { copy Method.all } else { Set.of(options.methods).keys() }
}

// Makes the folder, and waits for this run's turn in it. Without the lock, two runs could leave a
// race beside the other's examples, or a chart beside the other's counts.
fn lock_folder(folder: Path) -> io.Lock {
  io.make_folders(folder)
  io.lock(folder)
}

fn example_name(method: Method) -> Text { "{method.name}-example.svg" }

// The examples go first, so that a run that's cut short can't leave a race that accuses a method,
// or calls it lucky, without one.
fn save_pictures(race: Race, folder: Path, pace: Pace) -> Saved {
  _lock = lock_folder(folder)
  var names: List<Text> = ["race.svg"]
  for lane in race.lanes {
    example = lane.verdict.example() else continue
    name = example_name(lane.run.method)
    io.save("{folder}/{name}", picture.of_example(race, example, pace))
    names.push(name)
  }

  io.save("{folder}/race.svg", picture.of_race(race, pace))

  // An example that's left from other luggage would look as if it belonged to this race.
  for name in Method.all.map(example_name) {
    if not names.has(name) { io.remove("{folder}/{name}") }
  }

  Saved { folder, names }
}

fn save_growth(growth: Growth, folder: Path) -> Saved {
  _lock = lock_folder(folder)
  io.save("{folder}/growth.svg", chart.draw(growth))
  io.save("{folder}/growth.csv", report.growth_csv(growth))
  Saved { folder, names: ["growth.svg", "growth.csv"] }
}

fn show_race(options: Options, folder: Path) {
  race = Race.new(read_luggage(options), entrants(options), options.luck)
  pace = Pace { beat: options.beat else 600ms, repeats: not options.once }
  saved = save_pictures(race, folder, pace)
  io.with_stdout(print => report.of_race(race, options.steps, saved, print))
}

fn show_growth(options: Options, largest: BagCount, folder: Path) {
  orders: List<Order> = if options.order is some(order) { [order] } else { Order.all }
  growth = Growth.new(largest, orders, options.seed, entrants(options))
  saved = save_growth(growth, folder)
  io.with_stdout(print => report.of_growth(growth, saved, print))
}

fn run(options: Options) {
  // A race and --growth leave each other's files alone.
  claim if options.growth is none { save_growth never called } else { save_pictures never called }

  folder: Path = if options.out is some(out) { out.path() } else { "race" }
  if options.growth is some(largest) {
    show_growth(options, largest, folder)
  } else {
    show_race(options, folder)
  }
}

fn complain(exit_code: u8, message: Str) -> u8 {
  io.report(exit_code, "suitcases: {system.unquoted_line(message)}")
}

fn main() -> u8 {
  // A run that's refused, for its options or its luggage, leaves the folder as it was.
  claim if result == 2 { save_pictures never called }
  claim if result == 2 { save_growth never called }
  claim never uses files except [files.read, save_pictures, save_growth]

  options = cli.read<Options>("suitcases", reject_repeats: true) catch e { return cli.report(e) }
  run(options) catch e {
    return match e {
      Refusal(refusal) => complain(2, refusal.message)
      io.Error(lost_output) => complain(3, "{lost_output}")
    }
  }

  0
}
