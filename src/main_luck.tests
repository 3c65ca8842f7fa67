// What --luck says: first of lucky lanes, then of untested ones, and then of neither.
import server/scenarios { CommandResult, read_file, run_command, write_file }
import ./main { expect_same_race, pictures, saved, with_tool }

test "--luck calls lanes lucky, with examples that a run without it removes" with scenarios {
  with_tool(() => {
    expect run_command("Di:7 Ana:12 Ben:20 Cy:12 --luck") == CommandResult {
      stdout: """
        Place  Method          Comparisons  Moves  Equal weights
        2nd    Insertion sort            4      3  kept in order
        3rd    Selection sort            6      2  kept by luck
        5th    Merge sort                4     16  kept in order
        4th    Heap sort                 6     10  kept by luck
        1st    Quick sort                4      2  kept by luck

        Selection sort was lucky. It puts #4 Cy (12 kg) ahead of #2 Ana (12 kg), given these 3:
          before  #2 Ana (12 kg), #4 Cy (12 kg), #1 Di (7 kg)
          after   #1 Di (7 kg), #4 Cy (12 kg), #2 Ana (12 kg)

        Heap sort was lucky. It puts #4 Cy (12 kg) ahead of #2 Ana (12 kg), given these 2:
          before  #2 Ana (12 kg), #4 Cy (12 kg)
          after   #4 Cy (12 kg), #2 Ana (12 kg)

        Quick sort was lucky. It puts #4 Cy (12 kg) ahead of #2 Ana (12 kg), given these 3:
          before  #2 Ana (12 kg), #4 Cy (12 kg), #1 Di (7 kg)
          after   #1 Di (7 kg), #4 Cy (12 kg), #2 Ana (12 kg)

        Saved race/race.svg
        Saved race/selection-example.svg
        Saved race/heap-example.svg
        Saved race/quick-example.svg

        """,
    }

    expect saved("race/race.svg").count(">Equal weights kept by luck<") == 3
    expect saved("race/race.svg").count(">Equal weights kept in order<") == 2
    expect not saved("race/race.svg").contains("class='traded'")

    expect run_command("Di:7 Ana:12 Ben:20 Cy:12") == CommandResult {
      stdout: """
        Place  Method          Comparisons  Moves  Equal weights
        2nd    Insertion sort            4      3  kept in order
        3rd    Selection sort            6      2  kept in order
        5th    Merge sort                4     16  kept in order
        4th    Heap sort                 6     10  kept in order
        1st    Quick sort                4      2  kept in order

        Saved race/race.svg

        """,
    }

    expect not saved("race/race.svg").contains("luck")
    expect pictures("race")[1..].all(example => example is none)
  })
}

test "lucky examples come among the others, in the order of the lanes" with scenarios {
  with_tool(() => {
    command = "Ana:12 Di:7 Cy:12 Ben:20 --luck -m quick -m merge -m heap -m selection -o lesson"
    expect run_command(command) == CommandResult {
      stdout: """
        Place  Method          Comparisons  Moves  Equal weights
        1st    Quick sort                6      2  kept by luck
        4th    Merge sort                4     16  kept in order
        3rd    Heap sort                 7     12  reordered
        1st    Selection sort            6      2  kept by luck

        Quick sort was lucky. It puts #3 Cy (12 kg) ahead of #1 Ana (12 kg), given these 3:
          before  #1 Ana (12 kg), #3 Cy (12 kg), #2 Di (7 kg)
          after   #2 Di (7 kg), #3 Cy (12 kg), #1 Ana (12 kg)

        Heap sort put #3 Cy (12 kg) ahead of #1 Ana (12 kg). It does so with just these 2:
          before  #1 Ana (12 kg), #3 Cy (12 kg)
          after   #3 Cy (12 kg), #1 Ana (12 kg)

        Selection sort was lucky. It puts #3 Cy (12 kg) ahead of #1 Ana (12 kg), given these 3:
          before  #1 Ana (12 kg), #3 Cy (12 kg), #2 Di (7 kg)
          after   #2 Di (7 kg), #3 Cy (12 kg), #1 Ana (12 kg)

        Saved lesson/race.svg
        Saved lesson/quick-example.svg
        Saved lesson/heap-example.svg
        Saved lesson/selection-example.svg

        """,
    }
  })
}

test "a lucky example goes by the new order of arrival" with scenarios {
  with_tool(() => {
    write_file(
      "class.csv",
      "owner,weight\nAna,18\nBen,4.5\nCy,9\nDi,18.0\nEd,4.5\nFlo,25\nGus,9\nHal,18\n",
    )
    command = "-f class.csv --order sorted --luck -m selection -m quick"
    expect run_command(command) == CommandResult {
      stdout: """
        Place  Method          Comparisons  Moves  Equal weights
        1st    Selection sort           28      0  kept by luck
        1st    Quick sort               28      0  kept by luck

        Selection sort was lucky. It puts #6 Di (18 kg) ahead of #5 Ana (18 kg), given these 3:
          before  #5 Ana (18 kg), #6 Di (18 kg), #1 Ben (4.5 kg)
          after   #1 Ben (4.5 kg), #6 Di (18 kg), #5 Ana (18 kg)

        Quick sort was lucky. It puts #6 Di (18 kg) ahead of #5 Ana (18 kg), given these 3:
          before  #5 Ana (18 kg), #6 Di (18 kg), #1 Ben (4.5 kg)
          after   #1 Ben (4.5 kg), #6 Di (18 kg), #5 Ana (18 kg)

        Saved race/race.svg
        Saved race/selection-example.svg
        Saved race/quick-example.svg

        """,
    }
  })
}

test "a lucky example's sentences give the badges of two suitcases with one owner" with scenarios {
  with_tool(() => {
    expect run_command("Bo:1 Ana:5 Ana:5 --luck --steps -m selection") == CommandResult {
      stdout: """
        Comparisons  Moves  Selection sort
                  1      0  compare Bo (1 kg) with Ana (5 kg)
                  2      0  compare Bo (1 kg) with Ana (5 kg)
                  3      0  compare Ana (5 kg) with Ana (5 kg)

        Place  Method          Comparisons  Moves  Equal weights
        1st    Selection sort            3      0  kept by luck

        Selection sort was lucky. It puts #3 Ana (5 kg) ahead of #2 Ana (5 kg), given these 3:
          before  #2 Ana (5 kg), #3 Ana (5 kg), #1 Bo (1 kg)
          after   #1 Bo (1 kg), #3 Ana (5 kg), #2 Ana (5 kg)

        Saved race/race.svg
        Saved race/selection-example.svg

        """,
    }

    example = saved("race/selection-example.svg")
    expect example.contains("and Ana (1) arrives before Ana (2).<")
    expect example.contains(">Ana (2) passed Ana (1)<")
  })
}

test "a lucky example's picture is the one that typing its suitcases gives" with scenarios {
  method = each("selection", "quick")
  with_tool(() => {
    expect run_command("Di:7 Ana:12 Cy:12 --luck").exit_code == 0
    expect run_command("Ana:12 Cy:12 Di:7 -o typed").exit_code == 0
    expect saved("race/{method}-example.svg") == saved("typed/{method}-example.svg")
  })
}

test "--luck says that a lane wasn't tested if nothing is lighter than the tie" with scenarios {
  with_tool(() => {
    expect run_command("-f class.csv").exit_code == 0
    expect run_command("Ana:5 Cy:5 Ben:9 Di:12 Ed:20 --luck") == CommandResult {
      stdout: """
        Place  Method          Comparisons  Moves  Equal weights
        1st    Insertion sort            4      0  kept in order
        2nd    Selection sort           10      0  not tested
        4th    Merge sort                5     24  kept in order
        5th    Heap sort                12     18  reordered
        2nd    Quick sort               10      0  not tested

        Selection sort was not tested: no suitcase is lighter than the tie at 5 kg.

        Heap sort put #2 Cy (5 kg) ahead of #1 Ana (5 kg). It does so with just these 2:
          before  #1 Ana (5 kg), #2 Cy (5 kg)
          after   #2 Cy (5 kg), #1 Ana (5 kg)

        Quick sort was not tested: no suitcase is lighter than the tie at 5 kg.

        Saved race/race.svg
        Saved race/heap-example.svg

        """,
    }

    expect saved("race/race.svg").count(">Equal weights not tested<") == 2
    expect saved("race/race.svg").count(">Equal weights kept in order<") == 2
    expect saved("race/race.svg").count("class='traded'") == 2  // heap sort's pair
    expect ["selection", "quick"].all(method => read_file("race/{method}-example.svg") is none)
  })
}

test "a lane is only called untested with --luck" with scenarios {
  luggage = each("Ana:5 Cy:5", "Ana:5 Cy:5 Di:5", "Ben:9 Ana:5 Cy:5")
  (method, title) = each(("selection", "Selection sort"), ("quick", "Quick sort"))
  with_tool(() => {
    plain = run_command("{luggage} -m {method}").stdout
    expect plain.ends_with(" kept in order\n\nSaved race/race.svg\n")

    why = "{title} was not tested: no suitcase is lighter than the tie at 5 kg."
    expect run_command("{luggage} -m {method} --luck").stdout
      == plain.replace("kept in order", "not tested\n\n{why}")
  })
}

test "with --steps, an untested lane's steps come ahead of the scoreboard" with scenarios {
  with_tool(() => {
    command = "Ana:5 Cy:5 --luck --steps --luck -m quick -m heap -m insertion"
    expect run_command(command) == CommandResult {
      stdout: """
        Comparisons  Moves  Quick sort
                  1      0  compare Ana (5 kg) with Cy (5 kg)

        Comparisons  Moves  Heap sort
                  1      0  compare Cy (5 kg) with Ana (5 kg)
                  1      2  swap Ana (5 kg) with Cy (5 kg)

        Comparisons  Moves  Insertion sort
                  1      0  compare Ana (5 kg) with Cy (5 kg)

        Place  Method          Comparisons  Moves  Equal weights
        1st    Quick sort                1      0  not tested
        3rd    Heap sort                 1      2  reordered
        1st    Insertion sort            1      0  kept in order

        Quick sort was not tested: no suitcase is lighter than the tie at 5 kg.

        Heap sort put #2 Cy (5 kg) ahead of #1 Ana (5 kg). It does so with just these 2:
          before  #1 Ana (5 kg), #2 Cy (5 kg)
          after   #2 Cy (5 kg), #1 Ana (5 kg)

        Saved race/race.svg
        Saved race/heap-example.svg

        """,
    }
  })
}

test "heap sort can be lucky where selection and quick sort can't" with scenarios {
  with_tool(() => {
    expect run_command("Ben:9 Ana:5 Cy:5 --luck -m selection -m heap -m quick").stdout == """
      Place  Method          Comparisons  Moves  Equal weights
      2nd    Selection sort            3      4  not tested
      2nd    Heap sort                 3      4  kept by luck
      1st    Quick sort                2      4  not tested

      Selection sort was not tested: no suitcase is lighter than the tie at 5 kg.

      Heap sort was lucky. It puts #3 Cy (5 kg) ahead of #2 Ana (5 kg), given these 2:
        before  #2 Ana (5 kg), #3 Cy (5 kg)
        after   #3 Cy (5 kg), #2 Ana (5 kg)

      Quick sort was not tested: no suitcase is lighter than the tie at 5 kg.

      Saved race/race.svg
      Saved race/heap-example.svg

      """
  })
}

test "no lane is lucky if there are no equal weights" with scenarios {
  with_tool(() => {
    expect run_command("--make 6 --luck") == CommandResult {
      stdout: """
        Place  Method          Comparisons  Moves  Equal weights
        3rd    Insertion sort           12     13  none
        2nd    Selection sort           15      6  none
        4th    Merge sort               10     32  none
        4th    Heap sort                16     26  none
        1st    Quick sort                9      6  none

        Saved race/race.svg

        """,
    }
  })
}

test "--luck changes nothing if no lane is lucky or untested" with scenarios {
  // The first has no ties, and the second is reordered. Nothing in the rest is lighter than the
  // tie.
  luggage = each(
    "--make 4",
    "-f class.csv",
    "Ana:5 Cy:5 -m insertion -m merge -m heap",
    "Ana:5 Cy:5 Di:5 -m insertion -m merge -m heap",
    "Ben:9 Ana:5 Cy:5 -m insertion -m merge",
  )
  expect_same_race(luggage, "{luggage} --luck")
}
