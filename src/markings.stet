// The tags and badges that tell suitcases apart, and what a sentence in a picture calls them.
import unicode
import ./luggage { Suitcase, is_invisible, looks_like_space }

const tag_columns = 11
const letters_at_each_end = 5

pub data Marking {
  tag: Text,
  badge: Int?,     // the suitcase's place among those of the same weight, if there are any
  has_twin: Bool,  // whether one of those has a tag that reads alike
}

// Two texts read alike if this is the same for both. A reader can't see how an accent was typed,
// a character that draws nothing, or how many spaces a browser has run together.
fn reading(text: Str) -> Text {
  var seen = ""
  for letter in text.chars {
    if looks_like_space(letter) {
      seen.push(' ')
    } else if not is_invisible(letter) {
      seen.push_char(letter)
    }
  }

  unicode.words(unicode.nfkc(seen)).join(" ")
}

fn cut_short(name: Str) -> Text { unicode.truncate(name, tag_columns) }

fn both_ends(name: Str) -> Text {
  letters = unicode.graphemes(name).list()
  if letters.size <= 2 * letters_at_each_end { return name }
  start = letters.first_items(letters_at_each_end).join("")
  end = letters.last_items(letters_at_each_end).join("")
  "{start}…{end}"
}

fn tags(suitcases: [Suitcase]) -> List<Text> {
  var names_by_tag = Map<Text, Set<Text>>()
  for suitcase in suitcases {
    edit names = names_by_tag.get_or_insert(reading(cut_short(suitcase.owner)), Set())
    names.add(reading(suitcase.owner))
  }

  suitcases.map(suitcase => {
    tag = cut_short(suitcase.owner)
    names = names_by_tag.get(reading(tag)) else panic("every tag was listed")
    if tag != suitcase.owner and names.size > 1 { both_ends(suitcase.owner) } else { tag }
  })
}

// For each suitcase, whether another has the same weight and a tag that reads alike.
fn twins(suitcases: [Suitcase], all_tags: [Text]) -> List<Bool> {
  looks = List.filled_by(suitcases.size, at => (suitcases[at].weight.units, reading(all_tags[at])))
  var totals = Map<(Int, Text), Int>()
  for look in looks { totals.increment(look) }
  looks.map(look => totals.get(look) != 1)
}

spec fn count_weighing(suitcases: [Suitcase], grams: Int) -> Int {
  suitcases.count(suitcase => suitcase.weight.units == grams)
}

// A count that goes on past a suitcase takes that one in.
proof fn count_rises(suitcases: [Suitcase], first: Int, second: Int, grams: Int) {
  claim if 0 <= first < second <= suitcases.size and suitcases[first].weight.units == grams {
    count_weighing(suitcases[..first], grams) < count_weighing(suitcases[..second], grams)
  }

  if 0 <= first < second - 1 { count_rises(suitcases, first, second - 1, grams) }
}

fn badges(suitcases: [Suitcase]) -> List<Int?> {
  claim result.size == suitcases.size
  claim every at, suitcase in suitcases {
    if count_weighing(suitcases, suitcase.weight.units) == 1 {
      result[at] is none
    } else {
      result[at] is some(number)
        and number == count_weighing(suitcases[..at], suitcase.weight.units) + 1
    }
  }

  var totals = Map<Int, Int>()
  for at, suitcase in suitcases {
    invariant every grams: Int {
      (totals.get(grams) else 0) == count_weighing(suitcases[..at], grams)
    }

    totals.increment(suitcase.weight.units)
  }

  var numbers = List<Int?>(), seen = Map<Int, Int>()
  for at, suitcase in suitcases {
    invariant every other: Int {
      (seen.get(other) else 0) == count_weighing(suitcases[..at], other)
    }

    grams = suitcase.weight.units
    seen.increment(grams)
    numbers.push(if totals.get(grams) == 1 { none } else { seen.get(grams) })
  }

  numbers
}

// Each marking depends on the rest of the luggage, so pass all of it.
pub fn mark_all(suitcases: [Suitcase]) -> List<Marking> {
  // Two suitcases of the same weight both have badges, and the later one's is higher.
  claim result.size == suitcases.size
  claim every second in 0..suitcases.size {
    every first in 0..second {
      if suitcases[first].weight == suitcases[second].weight {
        result[first].badge is some(earlier)
          and result[second].badge is some(later)
          and earlier < later
      }
    }
  }

  prove every second in 0..suitcases.size {
    every first in 0..second {
      if suitcases[first].weight == suitcases[second].weight {
        count_weighing(suitcases[..first], suitcases[first].weight.units)
          < count_weighing(suitcases[..second], suitcases[second].weight.units)
      }
    }
  } by {
    count_rises(suitcases, first, second, suitcases[first].weight.units)
  }

  (all_tags, all_badges) = (tags(suitcases), badges(suitcases))
  all_twins = twins(suitcases, all_tags)
  List.filled_by(suitcases.size, at => Marking {
    tag: all_tags[at],
    badge: all_badges[at],
    has_twin: all_twins[at],
  })
}

// What a sentence calls this suitcase, when it also names another of the same weight.
pub fn Marking.name_beside(self, other: Marking) -> Text {
  if not @has_twin and not other.has_twin { return @tag }
  badge = @badge else panic("suitcases of the same weight have badges")
  "{@tag} ({badge})"
}
