// How a race and --growth save their files: where they go, what they replace, and what happens
// when a save fails, is interrupted or meets another run.
import server/scenarios { CommandResult, check_concurrent, read_file, run_command, write_file }
import ./main { growth_files, pictures, saved, with_tool }

test "the race is saved, with each suitcase drawn once in each lane" with scenarios {
  with_tool(() => {
    expect run_command("-f class.csv").exit_code == 0
    expect saved("race/race.svg").count("<title>Cy (7.5 kg)</title>") == 5
    expect run_command("-f class.csv -m heap -o lessons/monday").exit_code == 0
    expect saved("lessons/monday/race.svg").count("<title>Cy (7.5 kg)</title>") == 1
  })
}

test "a race's saved paths have one slash after the folder" with scenarios {
  with_tool(() => {
    command = "'Ben;Jr:9' Ana:4.50 Cy:4.5 --luck -m quick -m heap -m merge -o lesson/"
    expect run_command(command) == CommandResult {
      stdout: """
        Place  Method      Comparisons  Moves  Equal weights
        1st    Quick sort            2      4  not tested
        2nd    Heap sort             3      4  kept by luck
        3rd    Merge sort            3     10  kept in order

        Quick sort was not tested: no suitcase is lighter than the tie at 4.5 kg.

        Heap sort was lucky. It puts #3 Cy (4.5 kg) ahead of #2 Ana (4.5 kg), given these 2:
          before  #2 Ana (4.5 kg), #3 Cy (4.5 kg)
          after   #3 Cy (4.5 kg), #2 Ana (4.5 kg)

        Saved lesson/race.svg
        Saved lesson/heap-example.svg

        """,
    }
  })
}

test "--growth's saved paths have one slash after the folder" with scenarios {
  with_tool(() => {
    command = "--growth 8 --order sorted -m insertion -m merge -o term/charts//"
    expect run_command(command) == CommandResult {
      stdout: """
        Work is comparisons plus moves.
        Order   Suitcases  Insertion  Merge  Least work
        sorted          4          3     20  insertion
        sorted          8          7     60  insertion

        Saved term/charts/growth.svg
        Saved term/charts/growth.csv

        """,
    }
  })
}

test "each saved file is listed in its folder, however many slashes end that" with scenarios {
  // The empty one stands for the top folder.
  folder = each("lesson", "term//charts", ".", "lesson/..", "/lessons", "")
  slashes = "/".repeat(each(0..=3) + if folder == "" { 1 } else { 0 })
  (arguments, names) = each(
    ("Ana:5 Cy:5 -m heap", ["race.svg", "heap-example.svg"]),
    ("--growth 1 -m heap", ["growth.svg", "growth.csv"]),
  )
  with_tool(() => {
    expect run_command("Zed:1 -o lesson/earlier").exit_code == 0  // so that lesson/.. is there
    printed = run_command("{arguments} -o {folder}{slashes}").stdout
    paths: List<Text> = names.map(name => "{folder}/{name}")
    expect printed.ends_with("\n\nSaved {paths.join("\nSaved ")}\n")
    expect paths.all(path => read_file(path) is not none)
  })
}

test "a folder may end in a dot" with scenarios {
  (arguments, name) = each(("Ana:5 Cy:5 -m heap", "heap-example.svg"), ("--growth 1", "growth.csv"))
  with_tool(() => {
    printed = run_command("{arguments} -o lesson/.{each("", "/", "/.", "//./")}").stdout
    expect printed.ends_with("Saved lesson/{name}\n") and read_file("lesson/{name}") is not none
  })
}

test "an example from an earlier race is removed, and other files are left alone" with scenarios {
  with_tool(() => {
    expect run_command("-f class.csv").exit_code == 0
    expect saved("race/heap-example.svg").contains("Heap sort reorders equal weights")
    expect read_file("race/merge-example.svg") is none

    write_file("race/lesson-example.svg", "mine")
    expect run_command("Ana:1 Ben:2 -m merge").exit_code == 0
    expect read_file("race/heap-example.svg") is none
    expect saved("race/lesson-example.svg") == "mine"
  })
}

test "--growth and a race leave each other's files alone" with scenarios {
  with_tool(() => {
    expect run_command("-f class.csv").exit_code == 0
    earlier = pictures("race")
    expect run_command("--growth 4").exit_code == 0
    expect pictures("race") == earlier

    counted = growth_files("race")
    expect run_command("Ana:1").exit_code == 0
    expect growth_files("race") == counted
  })
}

test "a folder that can't be written ends the command with 3" with scenarios {
  with_tool(() => {
    failed = run_command("A:2 B:1 -o class.csv")
    expect failed.exit_code == 3 and failed.stdout == "" and failed.stderr.contains("class.csv")
  })
}

test "a file that's named as the folder is left as it was" with scenarios {
  with_tool(() => {
    write_file("plan.txt", "Monday: sorting\n")
    expect run_command("Ana:2 Ben:1 -o plan.txt")
      == CommandResult { exit_code: 3, stderr: "suitcases: \"plan.txt\": it isn't a folder\n" }
    expect saved("plan.txt") == "Monday: sorting\n"
  })
}

test "a growth file that can't be saved ends the command with 3" with scenarios {
  name = each("growth.svg", "growth.csv")
  with_tool(() => {
    // A folder takes the file's name.
    expect run_command("A:1 -o race/{name}").exit_code == 0
    failed = run_command("--growth 4")
    expect failed.exit_code == 3 and failed.stdout == "" and failed.stderr.contains(name)
    expect run_command("--growth 4 -o class.csv").exit_code == 3
  })
}

test "a race isn't saved unless the examples for its reordered or lucky lanes were" with scenarios {
  command = each("-f class.csv", "Di:7 Ana:12 Ben:20 Cy:12 --luck")
  method = each("selection", "heap", "quick")
  with_tool(() => {
    // A folder takes the example's name, so that it can't be saved.
    expect run_command("A:1 -o race/{method}-example.svg").exit_code == 0
    failed = run_command(command)
    expect failed.exit_code == 3 and failed.stdout == ""
    expect read_file("race/race.svg") is none
  })
}

test "an interrupted run keeps what it hasn't replaced, and a second mends it" with scenarios {
  set_time_limit(120s)

  // This replaces the race and heap sort's example, and removes quick sort's.
  command = "Di:2 Eve:2 -m heap"
  with_tool(() => {
    expect run_command("-f class.csv -m heap -m quick").exit_code == 0
    expect run_command("{command} -o finished").exit_code == 0
    (earlier, finished) = (pictures("race"), pictures("finished"))

    simulate(() => { _ = run_command(command) })
    for at, left in pictures("race") { expect left == earlier[at] or left == finished[at] }

    expect run_command(command).exit_code == 0
    expect pictures("race") == finished
  })
}

test "an interrupted --growth leaves each file old or new, and a second mends it" with scenarios {
  set_time_limit(120s)

  command = "--growth 3 --order reversed -m merge"
  with_tool(() => {
    expect run_command("--growth 2 --order sorted -m heap").exit_code == 0
    expect run_command("{command} -o finished").exit_code == 0
    (earlier, finished) = (growth_files("race"), growth_files("finished"))

    simulate(() => { _ = run_command(command) })
    for at, left in growth_files("race") { expect left == earlier[at] or left == finished[at] }

    expect run_command(command).exit_code == 0
    expect growth_files("race") == finished
  })
}

test "two runs at once leave one's race with its own examples" with scenarios {
  set_time_limit(120s)

  // Heap sort reorders the first two of these, and has nothing to reorder in the last.
  luggage = ["Ana:1 Ben:1", "Cy:2 Di:2", "Eve:1 Flo:2"]
  first = each(0..luggage.size)
  second = (first + each(1, 2)) % luggage.size
  with_tool(() => check_concurrent("{luggage[first]} -m heap", "{luggage[second]} -m heap"))
}

test "two runs at once leave one's chart with its own counts" with scenarios {
  set_time_limit(120s)

  other = each("--growth 3 --order reversed -m merge", "Ana:1 Ben:1 -m heap")
  with_tool(() => check_concurrent("--growth 2 --order sorted -m heap", other))
}
