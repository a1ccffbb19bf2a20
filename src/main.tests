// These tests run the real main on a simulated machine.
import server/scenarios { CommandResult, run_command }

const quarters = "cloth 200 100\nfold over left\nfold under top\n"

fn with_tool(scene: fn()) {
  scenarios.run(main, autostart: false, files: [("quarters", quarters)], scene)
}

test "the facets are listed from the front" with scenarios {
  expected = """
    200 x 100 mm of cloth folds to 100 x 50 mm, in 4 facets.
    layer  on cloth  in bundle  face  turn  area
        1  50,75     50,25      down     0  5000
        2  150,75    50,25      up       0  5000
        3  150,25    50,25      down   180  5000
        4  50,25     50,25      up     180  5000

    """
  with_tool(() => {
    expect run_command("quarters --facets") == CommandResult { stdout: expected }
    expect run_command("- --facets", input: quarters) == CommandResult { stdout: expected }
  })
}

test "a mistake in the recipe exits with 1, and a missing file with 2" with scenarios {
  with_tool(() => {
    expect run_command("-", input: "cloth 9 9\nfold over 0,0 onto -1,0") == CommandResult {
      exit_code: 1,
      stderr: "indigo: line 2: the crease doesn't cross the bundle\n",
    }

    expect run_command("x")
      == CommandResult { exit_code: 2, stderr: "indigo: \"x\": no such file or folder\n" }
    expect run_command("--help").stdout.contains("usage")
  })
}
