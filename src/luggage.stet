// The teacher's suitcases, and how they're read from the command line or a spreadsheet.
import csv
import unicode

// Weights are exact, since rounding could make up a tie that the teacher never gave.
type Kilograms = Decimal(3)
pub type Weight = Kilograms where it > 0

pub data Suitcase { owner: Text, weight: Weight }

// `place` says which argument or line is at fault.
pub data InvalidSuitcase { place: Text, problem: Problem }

const weight_rule = "the weight must be a number of kilograms above 0, with at most 3 decimals"

pub table Problem   | message: Str {
  no_colon          | "write a suitcase as OWNER:WEIGHT, such as Ana:12.5"
  several_colons    | "give one suitcase per argument, such as Ana:12 Ben:7"
  semicolon         | "use a comma between owner and weight, and a decimal point, such as Ana,12.5"
  wrong_cell_count  | "expected an owner and a weight, such as Ana,12.5"
  blank_owner       | "the owner's name is blank"
  unprintable_owner | "the owner's name has a character that can't be printed"
  bad_weight        | weight_rule
  bad_first_weight  | "{weight_rule}; a heading must read owner,weight"
}

// Returns the weight as a label shows it, such as 12 or 7.5.
pub fn Suitcase.kilograms(self) -> Text { @weight.text().without_trailing_zeros() }

pub fn Suitcase.label(self) -> Text { "{@owner} ({@kilograms()} kg)" }

const blank_braille_cell: Char = '\u{2800}'

pub fn looks_like_space(letter: Char) -> Bool { letter.is_space() or letter == blank_braille_cell }

// U+FFF9 to U+FFFC mark an annotation or an object. Chromium draws nothing for them, though Unicode
// doesn't list them as ignorable.
pub fn is_invisible(letter: Char) -> Bool {
  looks_like_space(letter)
    or unicode.is_default_ignorable(letter)
    or letter is '\u{fff9}'..='\u{fffc}'
}

fn parse_suitcase(owner: Str, weight: Str) -> Suitcase {
  name = unicode.trim(owner)
  if name.char_list().all(is_invisible) { fail Problem.blank_owner }
  if name.char_list().any(letter => letter.is_unsafe_to_print()) { fail Problem.unprintable_owner }

  kilograms = Kilograms.read(unicode.trim(weight)) else fail Problem.bad_weight
  if kilograms <= 0 { fail Problem.bad_weight }
  Suitcase { owner: name, weight: kilograms }
}

// A second colon is taken for a list that was typed as one argument.
fn parse_argument(argument: Str) -> Suitcase {
  (owner, some(weight)) = argument.cut(':') else fail Problem.no_colon
  if weight.has(':') { fail Problem.several_colons }
  parse_suitcase(owner, weight)
}

// Reads arguments such as Ana:12.5.
pub fn from_arguments(arguments: [Text]) -> List<Suitcase> {
  var suitcases = List<Suitcase>()
  for index, argument in arguments {
    suitcase = parse_argument(argument) catch problem {
      fail InvalidSuitcase { place: "suitcase {index + 1}", problem }
    }

    suitcases.push(suitcase)
  }

  suitcases
}

pub type BagCount = Int where 1 <= it <= 1024, "must be from 1 to 1024"

// Returns "Bag 1" of 1 kg, "Bag 2" of 2 kg, and so on.
pub fn bags(count: BagCount) -> List<Suitcase> {
  List.filled_by(count, at => Suitcase { owner: "Bag {at + 1}", weight: Kilograms(at + 1) })
}

// Bad quotes keep a row from being split into cells, which leaves only the line that it begins on.
type CsvRow = cells([Text]) | malformed(line: Str, csv.ParseError)

fn line_of(text: Str, number: Size) -> Str {
  text.split('\n').get(number - 1) else panic("a row begins on a line of the text")
}

// A malformed row's first cell ends at the first comma that's outside quotes.
fn CsvRow.first_cell(self) -> Str {
  match self {
    :cells(cells) => cells[0]
    :malformed(line, _) => {
      var is_quoted = false
      for at, byte in line.bytes {
        if byte == '"' { is_quoted = not is_quoted }
        if byte == ',' and not is_quoted { return line[..at] }
      }

      line
    }
  }
}

fn CsvRow.is_blank(self) -> Bool { self is :cells(cells) and cells.all(cell => cell.is_blank()) }

fn is_heading(owner: Str, weight: Str) -> Bool {
  owner.trim().equals_no_case_ascii("owner") and weight.trim().equals_no_case_ascii("weight")
}

// Makes all of a row's checks, in the order that its faults are reported. A heading gives none.
fn parse_row(row: CsvRow, is_first: Bool) -> Suitcase? {
  // Ana;12,5 would otherwise be read as 5 kg that belong to "Ana;12". This comes before the quotes,
  // since the semicolon is also what's wrong with "Ana";12,5.
  if row.first_cell().has(';') { fail Problem.semicolon }
  if row is :malformed(_, error) { fail error }
  :cells([owner, weight]) = row else fail Problem.wrong_cell_count
  if is_heading(owner, weight) { return none }

  // The first row may be some other heading, or a mistyped suitcase.
  parse_suitcase(owner, weight) catch :bad_weight {
    fail if is_first { Problem.bad_first_weight } else { Problem.bad_weight }
  }
}

// Reads rows such as Ana,12.5. It skips blank rows, and the heading owner,weight.
pub fn from_csv(text: Str) -> List<Suitcase> {
  var suitcases = List<Suitcase>(), rows = csv.reader(text, ','), is_first = true
  loop {
    row = {
      if not rows.next() { break }
      CsvRow.cells(rows.row)
    } catch error {
      CsvRow.malformed(line_of(text, rows.line), error)
    }

    if row.is_blank() { continue }
    parsed = parse_row(row, is_first) catch Problem(problem) {
      fail InvalidSuitcase { place: "line {rows.line}", problem }
    }

    if parsed is some(suitcase) { suitcases.push(suitcase) }
    is_first = false
  }

  suitcases
}
