// These tests run the real main on a simulated machine. This file has the helpers, and the tests of
// a plain race. Each other topic has a main_TOPIC.tests.
import server/scenarios { read_file, run_command }

pub fn with_tool(scene: fn()) {
  files = [("class.csv", "owner,weight\nAna,12\nBen,12\nCy,7.5\n".bytes)]
  scenarios.run(main, autostart: false, files: files, scene)
}

pub fn saved(path: Str) -> Text { read_file(path) else panic("{path} wasn't saved") }

// The race and then each method's example, or none for one that isn't there.
pub fn pictures(folder: Str) -> List<Text?> {
  names: List<Text> = ["race"] + Method.all.map(method => "{method.name}-example")
  names.map(name => read_file("{folder}/{name}.svg"))
}

pub fn growth_files(folder: Str) -> List<Text?> {
  [read_file("{folder}/growth.svg"), read_file("{folder}/growth.csv")]
}

// Expects both commands to print the same report, and to save the same pictures.
pub fn expect_same_race(one: Str, other: Str) {
  with_tool(() => {
    expected = run_command("{one} --steps")
    expected_pictures = pictures("race")
    expect expected.exit_code == 0 and run_command("Zed:1").exit_code == 0
    expect run_command("{other} --steps") == expected
    expect pictures("race") == expected_pictures
  })
}

test "only the method that reordered equal weights is accused, with an example" with scenarios {
  with_tool(() => {
    expect run_command("Ana:12 Ben:20 Cy:12 Di:7 -m insertion -m selection").stdout == """
      Place  Method          Comparisons  Moves  Equal weights
      2nd    Insertion sort            6      8  kept in order
      1st    Selection sort            6      6  reordered

      Selection sort put #3 Cy (12 kg) ahead of #1 Ana (12 kg). It does so with just these 3:
        before  #1 Ana (12 kg), #3 Cy (12 kg), #4 Di (7 kg)
        after   #4 Di (7 kg), #3 Cy (12 kg), #1 Ana (12 kg)

      Saved race/race.svg
      Saved race/selection-example.svg

      """
  })
}

test "the chosen methods race in the order given, once each" with scenarios {
  with_tool(() => {
    expect run_command("Ana:3 Ben:1 Cy:2 -m merge -m quick -m merge").stdout.starts_with("""
      Place  Method      Comparisons  Moves  Equal weights
      2nd    Merge sort            3     10  none
      1st    Quick sort            2      4  none
      """)
  })
}

test "--steps lists each comparison and move with the counters" with scenarios {
  with_tool(() => {
    expect run_command("Ana:3 Ben:1.5 --steps -m insertion -m selection").stdout.starts_with("""
      Comparisons  Moves  Insertion sort
                1      0  compare Ana (3 kg) with Ben (1.5 kg)
                1      1  move Ben (1.5 kg) to holding 2
                1      2  move Ana (3 kg) to belt 2
                1      3  move Ben (1.5 kg) to belt 1

      Comparisons  Moves  Selection sort
                1      0  compare Ana (3 kg) with Ben (1.5 kg)
                1      2  swap Ana (3 kg) with Ben (1.5 kg)
      """)
  })
}

test "--beat sets the speed, and --once stops at the finish" with scenarios {
  with_tool(() => {
    // There are 3 beats before the start, 3 of work and 10 after the finish.
    expect run_command("A:2 B:1 -m selection").exit_code == 0
    expect saved("race/race.svg").contains(`dur="9.600s" repeatCount="indefinite"`)
    expect run_command("A:2 B:1 -m selection --beat 2s --once").exit_code == 0
    expect saved("race/race.svg").contains(`dur="32.000s" fill="freeze"`)
  })
}

test "-m and the options without a value may be repeated" with scenarios {
  option = each("-m heap", "--method quick", "--once", "--steps", "--luck")
  expect_same_race("Di:7 Ana:12 Cy:12 {option}", "{option} Di:7 Ana:12 Cy:12 {option}")
}

test "long names that begin alike show their ends, in tags and sentences" with scenarios {
  with_tool(() => {
    command = "'Passenger 10:12' 'Passenger 11:12' 'Passenger 12:7' -m selection"
    expect run_command(command).stdout == """
      Place  Method          Comparisons  Moves  Equal weights
      1st    Selection sort            3      2  reordered

      Selection sort put #2 Passenger 11 (12 kg) ahead of #1 Passenger 10 (12 kg). It does so with just these 3:
        before  #1 Passenger 10 (12 kg), #2 Passenger 11 (12 kg), #3 Passenger 12 (7 kg)
        after   #3 Passenger 12 (7 kg), #2 Passenger 11 (12 kg), #1 Passenger 10 (12 kg)

      Saved race/race.svg
      Saved race/selection-example.svg

      """
    example = saved("race/selection-example.svg")
    for svg in [saved("race/race.svg"), example] {
      expect [10, 11, 12].all(number => svg.contains(">Passe…er {number}<"))
      expect svg.contains(">Passe…er 11 passed Passe…er 10<")
      expect svg.contains("<title>Passenger 10 (12 kg)</title>")
    }

    expect example.contains("and Passe…er 10 arrives before Passe…er 11.<")
  })
}

test "sentences give the badges of two suitcases with one owner" with scenarios {
  // The second example has no suitcase with badge 2.
  (luggage, comparisons, second, lightest) =
    each(("Ana:5 Ana:5 Bo:1", 3, 2, "#3 Bo"), ("Ana:5 Bo:5 Ana:5 Cy:1", 6, 3, "#4 Cy"))
  with_tool(() => {
    expect run_command("{luggage} -m selection").stdout == """
      Place  Method          Comparisons  Moves  Equal weights
      1st    Selection sort            {comparisons}      2  reordered

      Selection sort put #{second} Ana (5 kg) ahead of #1 Ana (5 kg). It does so with just these 3:
        before  #1 Ana (5 kg), #{second} Ana (5 kg), {lightest} (1 kg)
        after   {lightest} (1 kg), #{second} Ana (5 kg), #1 Ana (5 kg)

      Saved race/race.svg
      Saved race/selection-example.svg

      """
    example = saved("race/selection-example.svg")
    for svg in [saved("race/race.svg"), example] {
      expect svg.count(">Ana<") == 2 and svg.contains(">Ana ({second}) passed Ana (1)<")
    }

    expect example.contains("and Ana (1) arrives before Ana ({second}).<")
  })
}

test "sentences give both badges if one of the pair has a twin outside it" with scenarios {
  with_tool(() => {
    expect run_command("Ana:5 Ana:5 Bo:5 Cy:1 -m selection").exit_code == 0
    example = saved("race/selection-example.svg")
    for svg in [saved("race/race.svg"), example] { expect svg.contains(">Bo (3) passed Ana (1)<") }
    expect example.count(">Ana<") == 1 and example.contains("and Ana (1) arrives before Bo (3).<")
  })
}

test "an owner's name can't add markup" with scenarios {
  with_tool(() => {
    expect run_command("'<script>&:3' -m heap").exit_code == 0
    expect saved("race/race.svg").contains("&lt;script&gt;&amp;")
    expect not saved("race/race.svg").contains("<script")
  })
}
