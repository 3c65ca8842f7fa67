// The table, file and chart that --growth makes.
import server/scenarios { CommandResult, run_command }
import ./main { growth_files, pictures, saved, with_tool }

test "--growth tabulates the work for each order and size" with scenarios {
  with_tool(() => {
    expect run_command("--growth 40 --seed 7") == CommandResult {
      stdout: """
        Work is comparisons plus moves.
        Order     Suitcases  Insertion  Selection  Merge  Heap  Quick  Least work
        shuffled          4         17         12     20    16     10  quick
        shuffled          8         56         42     63    62     34  quick
        shuffled         16        175        148    176   177     85  quick
        shuffled         32        577        550    439   504    221  quick
        shuffled         40        826        846    599   686    327  quick
        sorted            4          3          6     20    23      6  insertion
        sorted            8          7         28     60    71     28  insertion
        sorted           16         15        120    160   201    120  insertion
        sorted           32         31        496    400   523    496  insertion
        sorted           40         39        780    532   725    780  insertion
        reversed          4         18         10     20    14     10  selection, quick
        reversed          8         70         36     60    56     36  selection, quick
        reversed         16        270        136    160   156    136  selection, quick
        reversed         32       1054        528    400   426    528  merge
        reversed         40       1638        820    548   586    820  merge

        Saved race/growth.svg
        Saved race/growth.csv

        """,
    }

    expect saved("race/growth.csv").contains("\nreversed,4,insertion,6,12\n")
    expect pictures("race").all(picture => picture is none)
  })
}

test "--growth takes one order, and the chosen methods once each" with scenarios {
  with_tool(() => {
    command = "--growth 128 --order reversed -m quick -m merge -m selection -m quick -o charts"
    expect run_command(command) == CommandResult {
      stdout: """
        Work is comparisons plus moves.
        Order     Suitcases  Quick  Merge  Selection  Least work
        reversed          4     10     20         10  quick, selection
        reversed          8     36     60         36  quick, selection
        reversed         16    136    160        136  quick, selection
        reversed         32    528    400        528  merge
        reversed         64   2080    960       2080  merge
        reversed        128   8256   2240       8256  merge

        Saved charts/growth.svg
        Saved charts/growth.csv

        """,
    }
  })
}

test "--growth 1 has one row for each order, in which every method ties" with scenarios {
  with_tool(() => {
    expect run_command("--growth 1") == CommandResult {
      stdout: """
        Work is comparisons plus moves.
        Order     Suitcases  Insertion  Selection  Merge  Heap  Quick  Least work
        shuffled          1          0          0      0     0      0  insertion, selection, merge, heap, quick
        sorted            1          0          0      0     0      0  insertion, selection, merge, heap, quick
        reversed          1          0          0      0     0      0  insertion, selection, merge, heap, quick

        Saved race/growth.svg
        Saved race/growth.csv

        """,
    }
  })
}

test "growth.csv has the counts that each race reports" with scenarios {
  options = each("", "--seed 2147483646 -m quick -m heap")
  with_tool(() => {
    var expected = "order,suitcases,method,comparisons,moves\n"
    for order in ["shuffled", "sorted", "reversed"] {
      for size in [4, 8, 11] {
        for line in run_command("--make {size} --order {order} {options}").stdout.lines() {
          [_, title, "sort", comparisons, moves, _] = line.words().list() else continue
          expected.add("{order},{size},{title.lower_ascii()},{comparisons},{moves}\n")
        }
      }
    }

    expect run_command("--growth 11 {options}").exit_code == 0
    expect saved("race/growth.csv") == expected
  })
}

test "the chart has a panel for each order, with each method's last total" with scenarios {
  with_tool(() => {
    expect run_command("--growth 40 --seed 7 -m merge -m heap").exit_code == 0
    svg = saved("race/growth.svg")
    expect svg.count(`class="panel"`) == 3 and svg.contains(">Shuffled, seed 7<")
    expect svg.count(">Merge <") == 3 and svg.count(">Heap <") == 3
    expect [599, 686, 532, 725, 548, 586].all(total => svg.contains(">{total}</tspan>"))
  })
}

test "a seed leaves no mark if nothing is shuffled" with scenarios {
  with_tool(() => {
    expect run_command("--growth 9 --order sorted").exit_code == 0
    expect run_command("--growth 9 --order sorted --seed 5 -o seeded").exit_code == 0
    expect growth_files("seeded") == growth_files("race")
  })
}
