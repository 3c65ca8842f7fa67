// What the command refuses: first luggage, and then options.
import server/scenarios { run_command, write_file }
import ./main { growth_files, pictures, with_tool }

// Returns what the command says as it refuses these arguments, having checked that it left the
// files of earlier runs as they were. The input is in given.csv too.
fn refusal(arguments: Str, input: [u8] = []) -> Text {
  var message = ""
  with_tool(() => {
    write_file("given.csv", input)

    // No test gives these options, so a run that saved anything would change a file.
    expect run_command("-f class.csv --beat 3s").exit_code == 0
    expect run_command("--growth 2 -m heap").exit_code == 0
    earlier = pictures("race") + growth_files("race")

    refused = run_command(arguments, input: input)
    expect refused.exit_code == 2 and refused.stdout == ""
    expect pictures("race") + growth_files("race") == earlier
    message = refused.stderr
  })

  message
}

test "bad luggage is refused with the reason" with scenarios {
  expect refusal("Ana:12 Ben")
    == "suitcases: suitcase 2: write a suitcase as OWNER:WEIGHT, such as Ana:12.5\n"
  expect refusal("-f lost.csv") == "suitcases: \"lost.csv\": no such file or folder\n"
  expect refusal("-f -", "owner,weight\n") == "suitcases: the file has no suitcases\n"
  expect refusal("-f -", [0xff]) == "suitcases: the file isn't UTF-8 text\n"
  expect refusal("-f -", "\"Ana,12") == "suitcases: a quote isn't closed, on line 1\n"
}

test "a file with only a heading and blank rows is refused before it's shuffled" with scenarios {
  expect refusal("-f given.csv --order shuffled", "owner,weight\n\n,\n")
    == "suitcases: the file has no suitcases\n"
}

test "a list that's typed as one argument is refused" with scenarios {
  (arguments, number) =
    each(("Ana:12,Ben:7", 1), ("'Ana:12 Ben:7'", 1), ("Cy:3 'Ana:12 Ben:heavy'", 2))
  expect refusal(arguments)
    == "suitcases: suitcase {number}: give one suitcase per argument, such as Ana:12 Ben:7\n"
}

test "a name of blank braille cells is refused, in an argument or a file" with scenarios {
  (arguments, input, place) = each(
    ("Ana:12 \u{2800}:7", "", "suitcase 2"),
    ("-f -", "Ana,12\n\u{2800} \u{200b}\u{2800},7\n", "line 2"),
  )
  expect refusal(arguments, input) == "suitcases: {place}: the owner's name is blank\n"
}

test "an error numbers suitcases as they were given" with scenarios {
  arguments = "Ana:9 ' :1' Cy:5 --order {each("shuffled", "sorted", "reversed")}"
  expect refusal(arguments) == "suitcases: suitcase 2: the owner's name is blank\n"
}

test "a file with semicolons is refused, at the first row that has one" with scenarios {
  (input, line) = each(
    ("Ana;12,5\nBo;7,5\nCy;9,25\n", 1),
    ("owner,weight\nAna,12\nBo;7\nCy,heavy\n", 3),
    ("owner,weight\n\n\"Lee, Jo\";12,5\nCy,heavy\n", 3),
  )
  message =
    "line {line}: use a comma between owner and weight, and a decimal point, such as Ana,12.5"
  expect refusal("-f {each("-", "given.csv")} -m heap", input) == "suitcases: {message}\n"
}

test "a quote that isn't closed is reported ahead of a later row's semicolon" with scenarios {
  expect refusal("-f given.csv", "Ana,1\n\"Bo,2\nCy;7,5\n")
    == "suitcases: a quote isn't closed, on line 2\n"
}

test "a first row that's refused for its weight is told how a heading reads" with scenarios {
  rule = "the weight must be a number of kilograms above 0, with at most 3 decimals"
  (arguments, input, message) = each(
    (
      "-f given.csv",
      "\nName,Weight (kg)\nAna,12\nBen,7\n",
      "line 2: {rule}; a heading must read owner,weight",
    ),
    ("-f -", "Ana,heavy\n", "line 1: {rule}; a heading must read owner,weight"),
    ("-f -", "owner,weight\nAna,heavy\n", "line 2: {rule}"),
    ("Name:Weight", "", "suitcase 1: {rule}"),
  )
  expect refusal(arguments, input) == "suitcases: {message}\n"
}

test "the luggage has to come from exactly one place" with scenarios {
  expect refusal(each("", "Ana:12 --file class.csv")).contains("give either suitcases")
}

test "--make is refused beside other luggage" with scenarios {
  expect refusal("--make 4 {each("Ana:12", "-f class.csv")}").contains("--make")
}

test "--growth is refused beside luggage, or an option that's only for a race" with scenarios {
  other =
    each("Ana:12", "--file class.csv", "--make 4", "--steps", "--luck", "--beat 600ms", "--once")
  named = if other == "Ana:12" { "suitcases," } else { other.cut(' ').0 }
  expect refusal("--growth 16 {other}").contains(each("--growth", named))
}

test "a bad seed is refused, whether or not anything is shuffled" with scenarios {
  seed = each("0", "-1", "2147483647", "1.5", "lucky", "99999999999999999999")
  expect refusal("Ana:1 --seed={seed} {each("", "--order shuffled")}").contains("--seed")
}

test "a bad method or beat is refused" with scenarios {
  expect refusal("Ana:3 -m bubble").contains("--method")
  expect refusal("A:2 B:1 --beat 0s").contains("--beat")
}

test "a bad order is refused" with scenarios {
  expect refusal("Ana:1 --order {each("backward", "''", "")}").contains("--order")
}

test "a bad number of bags is refused" with scenarios {
  count = each("0", "1025", "-3", "2.5", "many", "", "99999999999999999999")
  option = each("--make", "--growth")
  expect refusal("{option} {count}").contains(option)
}

test "an option with a value is refused if it's given twice, in any form" with scenarios {
  (arguments, option) = each(
    ("-f class.csv --file given.csv", "--file"),
    ("-f class.csv -f class.csv", "--file"),
    ("-f - -fclass.csv", "--file"),
    ("--make 4 --make 5", "--make"),
    ("--growth 4 --growth=4", "--growth"),
    ("--make 6 --order sorted --order reversed", "--order"),
    ("--seed 1 Ana:1 --seed 1", "--seed"),
    ("Ana:1 -o other -o race", "--out"),
    ("Ana:1 --out=race -o race", "--out"),
    ("Ana:1 --beat 1s --once --beat 2s", "--beat"),
  )
  expect refusal(arguments, "Cy,12\nDi,3\n") == "suitcases: {option} was given twice (see --help)\n"
}
