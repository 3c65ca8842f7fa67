// The teacher's suitcases, and how they're read from the command line or a spreadsheet.
import csv
import unicode

// Weights are exact, since rounding could make up a tie that the teacher never gave.
type Kilograms = Decimal(3)
pub type Weight = Kilograms where it > 0

pub data Suitcase { owner: Text, weight: Weight }

// `place` says which argument or line is at fault.
pub data InvalidSuitcase { place: Text, problem: Problem }

const weight_rule = "the weight must be a number of kilograms above 0, with at most 3 decimals"

pub table Problem   | message: Str {
  no_colon          | "write a suitcase as OWNER:WEIGHT, such as Ana:12.5"
  several_colons    | "give one suitcase per argument, such as Ana:12 Ben:7"
  semicolon         | "use a comma between owner and weight, and a decimal point, such as Ana,12.5"
  wrong_cell_count  | "expected an owner and a weight, such as Ana,12.5"
  blank_owner       | "the owner's name is blank"
  unprintable_owner | "the owner's name has a character that can't be printed"
  bad_weight        | weight_rule
  bad_first_weight  | "{weight_rule}; a heading must read owner,weight"
}

// Returns the weight as a label shows it, such as 12 or 7.5.
pub fn Suitcase.kilograms(self) -> Text { @weight.text().without_trailing_zeros() }

pub fn Suitcase.label(self) -> Text { "{@owner} ({@kilograms()} kg)" }

const blank_braille_cell: Char = '\u{2800}'

pub fn looks_like_space(letter: Char) -> Bool { letter.is_space() or letter == blank_braille_cell }

// U+FFF9 to U+FFFC mark an annotation or an object. Chromium draws nothing for them, though Unicode
// doesn't list them as ignorable.
pub fn is_invisible(letter: Char) -> Bool {
  looks_like_space(letter)
    or unicode.is_default_ignorable(letter)
    or letter is '\u{fff9}'..='\u{fffc}'
}

fn parse_suitcase(owner: Str, weight: Str, place: Str, may_be_heading: Bool = false) -> Suitcase {
  name = unicode.trim(owner)
  if name.char_list().all(is_invisible) { fail InvalidSuitcase { place, problem: :blank_owner } }
  if name.char_list().any(letter => letter.is_unsafe_to_print()) {
    fail InvalidSuitcase { place, problem: :unprintable_owner }
  }

  if Kilograms.read(unicode.trim(weight)) is some(kilograms) and kilograms > 0 {
    return Suitcase { owner: name, weight: kilograms }
  }

  fail InvalidSuitcase {
    place,
    problem: if may_be_heading { :bad_first_weight } else { :bad_weight },
  }
}

// Reads arguments such as Ana:12.5. A second colon is taken for a list that was typed as one.
pub fn from_arguments(arguments: [Text]) -> List<Suitcase> {
  var suitcases = List<Suitcase>()
  for index, argument in arguments {
    place = "suitcase {index + 1}"
    (owner, some(weight)) = argument.cut(':')
      else fail InvalidSuitcase { place, problem: :no_colon }
    if weight.has(':') { fail InvalidSuitcase { place, problem: :several_colons } }
    suitcases.push(parse_suitcase(owner, weight, place))
  }

  suitcases
}

pub type BagCount = Int where 1 <= it <= 1024, "must be from 1 to 1024"

// Returns "Bag 1" of 1 kg, "Bag 2" of 2 kg, and so on.
pub fn bags(count: BagCount) -> List<Suitcase> {
  List.filled_by(count, at => Suitcase { owner: "Bag {at + 1}", weight: Kilograms(at + 1) })
}

fn is_heading(row: [Text]) -> Bool {
  row is [owner, weight]
    and owner.trim().equals_no_case_ascii("owner")
    and weight.trim().equals_no_case_ascii("weight")
}

// Whether a semicolon comes before the first comma that's outside quotes.
fn has_semicolon_in_first_cell(line: Str) -> Bool {
  var is_quoted = false
  for byte in line.bytes {
    if byte == ';' { return true }
    if byte == '"' { is_quoted = not is_quoted }
    if byte == ',' and not is_quoted { break }
  }

  false
}

// Moves to the next row of the text, if there is one. It refuses a semicolon in the first cell,
// since Ana;12,5 would otherwise be read as 5 kg that belong to "Ana;12".
fn next_row(edit rows: csv.Reader, text: Str) -> Bool {
  has_row = rows.next() catch malformed {
    // Semicolons beside quotes, as in "Ana";12,5, keep the row from being split into cells.
    line = text.split('\n').get(rows.line - 1) else panic("the row begins on a line of the text")
    if not has_semicolon_in_first_cell(line) { fail malformed }
    fail InvalidSuitcase { place: "line {rows.line}", problem: :semicolon }
  }

  if has_row and rows.row is [first, ..] and first.has(';') {
    fail InvalidSuitcase { place: "line {rows.line}", problem: :semicolon }
  }

  has_row
}

// Reads rows such as Ana,12.5. It skips blank rows, and the heading owner,weight.
pub fn from_csv(text: Str) -> List<Suitcase> {
  var suitcases = List<Suitcase>(), rows = csv.reader(text, ','), has_heading = false
  while next_row(edit rows, text) {
    if rows.row.all(cell => cell.is_blank()) { continue }
    if is_heading(rows.row) {
      has_heading = true
      continue
    }

    place = "line {rows.line}"
    [owner, weight] = rows.row else fail InvalidSuitcase { place, problem: :wrong_cell_count }
    may_be_heading = suitcases.is_empty() and not has_heading
    suitcases.push(parse_suitcase(owner, weight, place, may_be_heading))
  }

  suitcases
}
