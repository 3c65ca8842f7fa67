// Reads the words back from the pictures, for luggage whose owners are easily mixed up.
import unicode
import ./luggage { Suitcase }
import ./methods { Method }

table Owner         | typed: Str {
  ana               | "Ana"
  lowercase_ana     | "ana"
  ana_with_break    | "An\u{200b}a"
  jo_ann            | "Jo Ann"
  jo_ann_far_apart  | "Jo  Ann"
  jo_ann_unbroken   | "Jo\u{a0}Ann"
  jo_ann_braille    | "Jo\u{2800}Ann"
  joann             | "JoAnn"
  passenger_1       | "Passenger 1"
  passenger_10      | "Passenger 10"
  passenger_11      | "Passenger 11"
  passenger_a_smith | "Passenger A Smith"
  passenger_b_smith | "Passenger B Smith"
  like_a_cut_tag    | "Passenger …"
  like_both_ends    | "Passe…er 10"
  bronte            | "Zoë A. Brontë"
  bronte_with_marks | "Zoe\u{308} A. Bronte\u{308}"
  bronson           | "Zoe\u{308} A. Bronson"
}

// Undoes the differences between those names that a reader can't see.
fn seen(text: Str) -> Text {
  spaced = text.replace("  ", " ").replace("\u{a0}", " ").replace("\u{2800}", " ")
  spaced.replace("\u{200b}", "").replace("e\u{308}", "ë")
}

fn letters(name: Str, start: Size, end: Size) -> Text {
  unicode.graphemes(name).list()[start..end].join("")
}

// A plain model of the tag that a name gets among these names.
fn expected_tag(name: Str, names: [Text]) -> Text {
  size = unicode.grapheme_count(name)
  if size <= 11 { return name }
  cut = "{letters(name, 0, 10)}…"
  clashes = names.any(
    other => other != name
      and (other == cut
        or (unicode.grapheme_count(other) > 11 and other.starts_with(letters(name, 0, 10))))
  )
  if clashes { "{letters(name, 0, 5)}…{letters(name, size - 5, size)}" } else { cut }
}

// What the markup's first text of this class says.
fn words(svg: Str, class: Str) -> Text? {
  element = try svg.cut_text("class='{class}'").1
  seen((try element.cut('>').1).cut('<').0)
}

data Drawn { tag: Text, weight: Text?, badge: Text? }

fn drawn_suitcases(svg: Str) -> List<Drawn> {
  groups = svg.split_text(`<g class="suitcase"`).list()[1..]
  groups.map(group => Drawn {
    tag: words(group, "owner") else panic("every suitcase has a tag"),
    weight: words(group, "weight"),
    badge: words(group, "turn"),
  })
}

fn called(suitcase: Drawn, beside: Drawn, all: [Drawn]) -> Text {
  is_in_doubt = [suitcase, beside].any(
    named => all.count(other => other.tag == named.tag and other.weight == named.weight) > 1
  )
  if not is_in_doubt { return suitcase.tag }
  "{suitcase.tag} ({suitcase.badge else panic("equal weights have badges")})"
}

fn expect_told_apart(owned: [(Owner, Int)], method: Method) {
  suitcases = luggage.from_arguments(owned.map(((owner, weight)) => "{owner.typed}:{weight}"))
  race = Race.new(suitcases, [method], looks_for_luck: true)
  pace = Pace { beat: 1s, repeats: false }
  race_svg = of_race(race, pace)
  drawn = drawn_suitcases(race_svg)
  names: List<Text> = owned.map(((owner, _)) => seen(owner.typed))
  expect drawn.map(suitcase => suitcase.tag) == names.map(name => expected_tag(name, names))

  lane = race.lanes[0]
  example = lane.verdict.example() else return
  example_svg = of_example(race, example, pace)
  expect drawn_suitcases(example_svg) == example.kept.map(suitcase => drawn[suitcase])

  pair = example.lane_pair()
  first = called(drawn[pair.first], drawn[pair.second], drawn)
  second = called(drawn[pair.second], drawn[pair.first], drawn)
  if lane.verdict is :reordered(_) {
    expect words(race_svg, "detail") == "{second} passed {first}"
  } else {
    expect words(race_svg, "detail") is none
  }

  expect words(example_svg, "detail") == "{second} passed {first}"
  expect words(example_svg, "note")
    == "Both cases weigh {owned[pair.first].1} kg, and {first} arrives before {second}."
  expect first != second
}

test "any two owners are told apart" {
  expect_told_apart([(each(Owner.all), 5), (each(Owner.all), 5)], :heap)
}

test "a tag keeps its ends in an example without the name that it clashed with" {
  expect_told_apart([(:passenger_10, 5), (:ana, 5), (:passenger_11, 9)], :heap)
}

test "a third suitcase brings badges only if it reads like one of the pair, at their weight" {
  third = (each(Owner.ana_with_break, Owner.jo_ann_far_apart, Owner.joann), each(5, 9))
  expect_told_apart([(:ana, 5), (:jo_ann, 5), third, (:bronte, 1)], each(Method.all))
}

test "a lucky example's suitcases keep the tags and badges of the race" {
  owned: List<(Owner, Int)> = [
    (:passenger_10, 1),
    (:ana, 1),
    (:ana, 5),
    (:jo_ann, 5),
    (:ana, 5),
    (:passenger_11, 9),
  ]
  expect_told_apart(owned, each(Method.all))
}

type Heft = Int where 1 <= it <= 3
type Owned = List<(Owner, Heft)> where 1 <= it.size <= 12

test "tags and sentences tell apart the suitcases of any luggage" (owned: Owned, method: Method) {
  expect_told_apart(owned.map(((owner, weight)) => (owner, Int(weight))), method)
}
