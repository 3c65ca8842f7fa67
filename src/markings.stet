// The tags and badges that tell suitcases apart, and what a sentence in a picture calls them.
import unicode
import ./luggage { Suitcase, is_invisible, looks_like_space }

const tag_columns = 11
const letters_at_each_end = 5

// `badge` is the suitcase's place among those of the same weight, if there are any.
pub data Marking { tag: Text, badge: Int? }

// Two texts read alike if this is the same for both. A reader can't see how an accent was typed,
// a character that draws nothing, or how many spaces a browser has run together.
fn reading(text: Str) -> Text {
  var seen = ""
  for letter in text.chars {
    if looks_like_space(letter) {
      seen.push(' ')
    } else if not is_invisible(letter) {
      seen.push_char(letter)
    }
  }

  unicode.words(unicode.nfkc(seen)).join(" ")
}

fn cut_short(name: Str) -> Text { unicode.truncate(name, tag_columns) }

fn both_ends(name: Str) -> Text {
  letters = unicode.graphemes(name).list()
  start = letters.first_items(letters_at_each_end).join("")
  end = letters.last_items(letters_at_each_end).join("")
  "{start}…{end}"
}

fn tags(suitcases: [Suitcase]) -> List<Text> {
  var names_by_tag = Map<Text, Set<Text>>()
  for suitcase in suitcases {
    edit names = names_by_tag.get_or_insert(reading(cut_short(suitcase.owner)), Set())
    names.add(reading(suitcase.owner))
  }

  suitcases.map(suitcase => {
    tag = cut_short(suitcase.owner)
    names = names_by_tag.get(reading(tag)) else panic("every tag was listed")
    if tag != suitcase.owner and names.size > 1 { both_ends(suitcase.owner) } else { tag }
  })
}

fn badges(suitcases: [Suitcase]) -> List<Int?> {
  var totals = Map<Int, Int>()
  for suitcase in suitcases { totals.increment(suitcase.weight.units) }

  var numbers = List<Int?>(), seen = Map<Int, Int>()
  for suitcase in suitcases {
    grams = suitcase.weight.units
    seen.increment(grams)
    numbers.push(if totals.get(grams) == 1 { none } else { seen.get(grams) })
  }

  numbers
}

// Each marking depends on the rest of the luggage, so pass all of it.
pub fn mark_all(suitcases: [Suitcase]) -> List<Marking> {
  (all_tags, all_badges) = (tags(suitcases), badges(suitcases))
  List.filled_by(suitcases.size, at => Marking { tag: all_tags[at], badge: all_badges[at] })
}

// What a sentence calls this suitcase, when it also names another of the same weight.
pub fn Marking.name_beside(self, other: Marking) -> Text {
  if reading(@tag) != reading(other.tag) { return @tag }
  badge = @badge else panic("suitcases of the same weight have badges")
  "{@tag} ({badge})"
}
