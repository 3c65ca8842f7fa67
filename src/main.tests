// These tests run the real main on a simulated machine.
import server/scenarios { CommandResult, run_command }

fn with_tool(scene: fn()) {
  files = [("class.csv", "owner,weight\nAna,12\nBen,12\nCy,7.5\n".bytes)]
  scenarios.run(main, autostart: false, files: files, scene)
}

fn refusal(message: Str) -> CommandResult {
  CommandResult { exit_code: 2, stderr: "suitcases: {message}\n" }
}

test "arguments, a file and standard input give the same luggage" with scenarios {
  with_tool(() => {
    expected = run_command("Ana:12 Ben:12 Cy:7.5")
    expect expected.exit_code == 0
    expect run_command("--file class.csv") == expected
    expect run_command("--file -", input: "Ana,12\nBen,12.0\nCy,7.5") == expected
  })
}

test "bad luggage is refused with the reason" with scenarios {
  with_tool(() => {
    expect run_command("Ana:12 Ben")
      == refusal("suitcase 2: write a suitcase as OWNER:WEIGHT, such as Ana:12.5")
    expect run_command("-f lost.csv") == refusal("\"lost.csv\": no such file or folder")
    expect run_command("-f -", input: "owner,weight\n") == refusal("the file has no suitcases")
    expect run_command("-f -", input: [0xff]) == refusal("the file isn't UTF-8 text")
    expect run_command("-f -", input: "\"Ana,12").exit_code == 2
  })
}

test "the luggage has to come from exactly one place" with scenarios {
  arguments = each("", "Ana:12 --file class.csv")
  with_tool(() => {
    refused = run_command(arguments)
    expect refused.exit_code == 2 and refused.stderr.contains("give either suitcases")
  })
}
