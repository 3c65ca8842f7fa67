// Where the luggage comes from, and the order that it starts in.
import server/scenarios { CommandResult, run_command, write_file }
import ./main { expect_same_race, saved, with_tool }

test "arguments, a file and standard input give the same luggage" with scenarios {
  with_tool(() => {
    expected = run_command("Ana:12 Ben:12 Cy:7.5")
    expect expected.exit_code == 0
    expect run_command("--file class.csv") == expected
    expect run_command("--file -", input: "Ana,12\nBen,12.0\nCy,7.5") == expected
  })
}

test "standard input may have a byte order mark, a heading, quotes and blank rows" with scenarios {
  with_tool(() => {
    rows = "\u{feff}Owner, Weight\r\n\"Lee, Jo\",9.5\r\n,\r\n\r\nZoë, 9.500\r\nAl,0.001"
    expect run_command("-f - -m heap -m insertion", input: rows) == CommandResult {
      stdout: """
        Place  Method          Comparisons  Moves  Equal weights
        2nd    Heap sort                 3      6  reordered
        1st    Insertion sort            3      4  kept in order

        Heap sort put #2 Zoë (9.5 kg) ahead of #1 Lee, Jo (9.5 kg). It does so with just these 2:
          before  #1 Lee, Jo (9.5 kg), #2 Zoë (9.5 kg)
          after   #2 Zoë (9.5 kg), #1 Lee, Jo (9.5 kg)

        Saved race/race.svg
        Saved race/heap-example.svg

        """,
    }
  })
}

test "a file's names may hold a colon, or a blank braille cell beside a letter" with scenarios {
  with_tool(() => {
    write_file("class.csv", "Dr. No: Jr,12\nA\u{2800}B,7\n")
    expect run_command("-f class.csv -m insertion --steps") == CommandResult {
      stdout: """
        Comparisons  Moves  Insertion sort
                  1      0  compare Dr. No: Jr (12 kg) with A\u{2800}B (7 kg)
                  1      1  move A\u{2800}B (7 kg) to holding 2
                  1      2  move Dr. No: Jr (12 kg) to belt 2
                  1      3  move A\u{2800}B (7 kg) to belt 1

        Place  Method          Comparisons  Moves  Equal weights
        1st    Insertion sort            1      3  none

        Saved race/race.svg

        """,
    }
  })
}

test "a name in an argument may hold a semicolon" with scenarios {
  with_tool(() => {
    expect run_command("'Ben;Jr:9' -m heap").exit_code == 0
    expect saved("race/race.svg").contains("<title>Ben;Jr (9 kg)</title>")
  })
}

test "--make races shuffled bags" with scenarios {
  with_tool(() => {
    expect run_command("--make 10") == CommandResult {
      stdout: """
        Place  Method          Comparisons  Moves  Equal weights
        3rd    Insertion sort           28     33  none
        2nd    Selection sort           45     14  none
        4th    Merge sort               23     68  none
        5th    Heap sort                40     58  none
        1st    Quick sort               25     14  none

        Saved race/race.svg

        """,
    }

    expect run_command("--make 4 --seed 7 -m selection --steps") == CommandResult {
      stdout: """
        Comparisons  Moves  Selection sort
                  1      0  compare Bag 4 (4 kg) with Bag 3 (3 kg)
                  2      0  compare Bag 3 (3 kg) with Bag 1 (1 kg)
                  3      0  compare Bag 1 (1 kg) with Bag 2 (2 kg)
                  3      2  swap Bag 4 (4 kg) with Bag 1 (1 kg)
                  4      2  compare Bag 3 (3 kg) with Bag 4 (4 kg)
                  5      2  compare Bag 3 (3 kg) with Bag 2 (2 kg)
                  5      4  swap Bag 3 (3 kg) with Bag 2 (2 kg)
                  6      4  compare Bag 4 (4 kg) with Bag 3 (3 kg)
                  6      6  swap Bag 4 (4 kg) with Bag 3 (3 kg)

        Place  Method          Comparisons  Moves  Equal weights
        1st    Selection sort            6      6  none

        Saved race/race.svg

        """,
    }
  })
}

test "made bags race just as if they had been typed" with scenarios {
  (made, typed) = each(
    ("--make 1", "'Bag 1:1'"),
    ("--make 3 --order sorted --seed 9", "'Bag 1:1' 'Bag 2:2' 'Bag 3:3'"),
    ("--make 3 --order reversed", "'Bag 3:3' 'Bag 2:2' 'Bag 1:1'"),
    ("--make 4 --order shuffled --seed 7", "'Bag 4:4' 'Bag 3:3' 'Bag 1:1' 'Bag 2:2'"),
  )
  expect_same_race(made, typed)
}

test "--order gives the suitcases a new order of arrival" with scenarios {
  with_tool(() => {
    command = "Ana:5 Bo:9 Cy:5 Di:2 --order reversed -m insertion -m selection -m heap"
    expect run_command(command) == CommandResult {
      stdout: """
        Place  Method          Comparisons  Moves  Equal weights
        3rd    Insertion sort            6     11  kept in order
        1st    Selection sort            6      2  kept in order
        2nd    Heap sort                 6      8  reordered

        Heap sort put #3 Cy (5 kg) ahead of #2 Ana (5 kg). It does so with just these 2:
          before  #2 Ana (5 kg), #3 Cy (5 kg)
          after   #3 Cy (5 kg), #2 Ana (5 kg)

        Saved race/race.svg
        Saved race/heap-example.svg

        """,
    }
  })
}

test "a file can be shuffled, even by the largest seed" with scenarios {
  with_tool(() => {
    write_file("class.csv", "Ana,12\nBen,7.5\nCy,12\nDi,20\nEve,3\n")
    command = "-f class.csv --order shuffled --seed 2147483646 -m merge -m heap"
    expect run_command(command) == CommandResult {
      stdout: """
        Place  Method      Comparisons  Moves  Equal weights
        2nd    Merge sort            8     24  kept in order
        1st    Heap sort            10     16  kept in order

        Saved race/race.svg

        """,
    }
  })
}

test "rearranged luggage races just as if it had been given in its new order" with scenarios {
  (options, new_order) = each(
    ("--seed 7", "Ana:5 Bo:9 Cy:5 Di:2"),
    ("--order sorted --seed 7", "Di:2 Ana:5 Cy:5 Bo:9"),
    ("--order reversed", "Bo:9 Ana:5 Cy:5 Di:2"),
    ("--order shuffled --seed 7", "Di:2 Cy:5 Ana:5 Bo:9"),
  )
  expect_same_race("Ana:5 Bo:9 Cy:5 Di:2 {options}", new_order)
}

test "a seed by itself rearranges nothing" with scenarios {
  with_tool(() => {
    command = "Ana:5 Bo:9 Cy:5 Di:2 --seed 7 -m selection -m merge -o lesson/."
    expect run_command(command) == CommandResult {
      stdout: """
        Place  Method          Comparisons  Moves  Equal weights
        1st    Selection sort            6      6  reordered
        2nd    Merge sort                5     16  kept in order

        Selection sort put #3 Cy (5 kg) ahead of #1 Ana (5 kg). It does so with just these 3:
          before  #1 Ana (5 kg), #3 Cy (5 kg), #4 Di (2 kg)
          after   #4 Di (2 kg), #3 Cy (5 kg), #1 Ana (5 kg)

        Saved lesson/race.svg
        Saved lesson/selection-example.svg

        """,
    }

    expect saved("lesson/selection-example.svg").contains("Selection sort reorders equal weights")
  })
}
