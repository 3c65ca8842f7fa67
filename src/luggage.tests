test "arguments give an owner and an exact weight" {
  expect from_arguments(["Ana:12", " Dr. No Jr : 7.250"])
    == [Suitcase { owner: "Ana", weight: 12 }, Suitcase { owner: "Dr. No Jr", weight: 7.25 }]
}

test "a name in a spreadsheet may hold colons" {
  name = each("Dr. No: Jr", "A:B:C")
  expect from_csv(" {name} , 7.250") == [Suitcase { owner: name, weight: 7.25 }]
}

test "a label has no needless zeros" {
  labels = from_arguments(["a:100", "b:7.50", "c:0.001"]).map(suitcase => suitcase.kilograms())
  expect labels == ["100", "7.5", "0.001"]
}

test "a weight that isn't positive, or that would need rounding, is refused" {
  weight = each("", "0", "-3", "heavy", "12kg", "1.2345", "NaN", "99999999999999999999")
  expect from_arguments(["Ana:1", "Ben:{weight}"]) fails InvalidSuitcase {
    place: "suitcase 2",
    problem: :bad_weight,
  }
}

type Number = Int where 1 <= it <= 20

// Expects that the argument is taken for a list, when it's given as this suitcase.
fn expect_refused_as_list(argument: Str, number: Number) {
  before: List<Text> = List.filled(number - 1, "Cy:3")
  _ = from_arguments(before + [argument, "Di:4"]) catch invalid {
    expect invalid.place == "suitcase {number}"
    expect invalid.problem.message.starts_with("give one suitcase per argument")
    return
  }

  panic("{argument} was accepted")
}

test "suitcases in one argument are refused, whatever is between them" (
  weights: List<Number>,
  separator: Text,
  number: Number,
) {
  suitcases: List<Text> = weights.map(weight => "Ana:{weight}") + ["Ben:7", "Eve:1.5"]
  expect_refused_as_list(suitcases.join(separator), number)
}

test "a second colon is reported ahead of any other fault" (parts: [Text; 3], number: Number) {
  expect_refused_as_list(parts.join(":"), number)
}

test "a suitcase needs a name that can be shown" {
  expect from_arguments(["12"]) fails InvalidSuitcase { problem: :no_colon, .. }
  expect from_arguments([" :12"]) fails InvalidSuitcase { problem: :blank_owner, .. }
  expect from_arguments(["A\u{1b}[2J:12"]) fails InvalidSuitcase { problem: :unprintable_owner, .. }
}

test "a name is blank if none of its characters can be seen" {
  name =
    each("\u{200b}", "\u{feff}", "\u{3164}", "\u{200b} \u{2060}", "\u{2800}", "\u{fff9}\u{fffc}")
  expect from_arguments(["{name}:12"]) fails InvalidSuitcase { problem: :blank_owner, .. }
  expect from_arguments(["A{name}B:12"])[0].owner == "A{name}B"
}

test "a spreadsheet may have a heading, quotes and blank rows" {
  heading = each("", "owner,weight\n", "\u{feff}Owner, Weight\r\n")
  expect from_csv("{heading}\"Lee, Jo\",9.5\r\n,\n\nZoë, 3")
    == [Suitcase { owner: "Lee, Jo", weight: 9.5 }, Suitcase { owner: "Zoë", weight: 3 }]
}

test "a bad row is reported by its line" {
  expect from_csv("Ana,1\n\nBen,7,5\n") fails InvalidSuitcase {
    place: "line 3",
    problem: :wrong_cell_count,
  }
}

// The ways that a spreadsheet may save its rows.
table Separator | mark: Str {
  comma         | ","
  semicolon     | ";"
  tab           | "\t"
}

type Quoting = nothing | names | everything
data Dialect { separator: Separator, has_decimal_commas: Bool, quoting: Quoting, has_heading: Bool }

fn Dialect.row(self, owner: Str, weight: Str) -> Text {
  match @quoting {
    :nothing => "{owner}{@separator.mark}{weight}\n"
    :names => "\"{owner}\"{@separator.mark}{weight}\n"
    :everything => "\"{owner}\"{@separator.mark}\"{weight}\"\n"
  }
}

fn Dialect.save(self, suitcases: [Suitcase]) -> Text {
  var text = if @has_heading { @row("owner", "weight") } else { "" }
  for suitcase in suitcases {
    weight = suitcase.kilograms().replace(".", if @has_decimal_commas { "," } else { "." })
    text.add(@row(suitcase.owner, weight))
  }

  text
}

type Weights = List<Weight> where it.size > 0

test "however a spreadsheet is saved, it's read as it was meant or refused" (
  weights: Weights,
  dialect: Dialect,
) {
  meant = List.filled_by(weights.size, at => Suitcase { owner: "Owner {at}", weight: weights[at] })
  suitcases = from_csv(dialect.save(meant)) catch _ {
    expect dialect.separator is not :comma or dialect.has_decimal_commas
    return
  }

  expect suitcases == meant
}

test "a semicolon in the first cell is reported ahead of the row's other faults" {
  row = each(
    "Ana;12",
    "owner;weight",
    ";",
    "Ana;12,5,7",
    "Ana;,heavy",
    "A\u{1b};12,5",
    `"Ana;12",5`,
    `"Lee, Jo; Jr",5`,
    "\"Ana\n;12\",5",
    `"Ana";12,5`,
    `"Lee, Jo";"12,5"`,
    `Ana;"12,5"`,
    `Ana;12,"5`,
    `Lee "Jo, Jr";12,5`,
  )
  (before, line) = each(("", 1), ("\u{feff}", 1), ("owner,weight\r\n\r\nBo,\"7\n\"\n\n", 6))
  expect from_csv("{before}{row}\nCy,heavy\n") fails InvalidSuitcase {
    place: "line {line}",
    problem: :semicolon,
  }
}

test "a semicolon hides no fault of an earlier row, or of a row with a sound first cell" {
  expect from_csv("Ana,1\nBo,heavy\nCy;7,5") fails InvalidSuitcase {
    place: "line 2",
    problem: :bad_weight,
  }

  expect from_csv("Ana,1\nBo,7;5") fails InvalidSuitcase { place: "line 2", problem: :bad_weight }
  expect from_csv(each("\"Ana,12\nBo;7,5", `Ana,"12";5`)) fails csv.ParseError { line: 1, .. }
}

test "a row with bad quotes is only searched for a semicolon on its first line" {
  expect from_csv("\"Ana\n;12\"x,5") fails csv.ParseError { kind: :text_after_quote, .. }
}

test "a separator other than a semicolon is taken for part of the name" {
  expect from_csv("Ana|12,5") == [Suitcase { owner: "Ana|12", weight: 5 }]
}

type Piece = letter | digit | comma | semicolon | quote | line_feed | carriage_return

test "no jumble of cells and quotes gives a name with a semicolon" (pieces: List<Piece>) {
  text = pieces.map(piece => ["A", "1", ",", ";", "\"", "\n", "\r"][Int(piece)]).join("")
  suitcases = from_csv(text) catch _ { return }
  expect suitcases.all(suitcase => not suitcase.owner.has(';'))
}

// Each kind of row, with how its refusal begins.
table Row       | typed: Str         | refusal: Str? {
  empty         | ""                 | none
  blank_cells   | " , ,"             | none
  heading       | "Owner,Weight"     | none
  suitcase      | "Ana,12"           | none
  other_heading | "Name,Weight (kg)" | "the weight"
  weightless    | "Bo,0"             | "the weight"
  nameless      | ",Weight"          | "the owner's name"
  three_columns | "Name,Weight,Seat" | "expected an owner"
  semicolons    | "Name;Weight,kg"   | "use a comma"
}

test "the first bad row is reported, and may be a heading only if nothing is above it" (
  rows: List<Row>,
) {
  first_bad = rows.find_where(row => row.refusal is not none)
  suitcases = from_csv(rows.map(row => row.typed).join("\n")) catch InvalidSuitcase(invalid) {
    at = first_bad else panic("no row is at fault")
    message = invalid.problem.message
    expect invalid.place == "line {at + 1}"
    expect rows[at].refusal is some(start) and message.starts_with(start)

    is_first = rows[..at].all(row => row is :empty | :blank_cells)
    expect message.ends_with("; a heading must read owner,weight")
      == (is_first and rows[at].refusal == "the weight")
    return
  }

  expect first_bad is none and suitcases.size == rows.count(row => row is :suitcase)
}
