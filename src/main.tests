// These tests run the real main on a simulated machine.
import server/scenarios { CommandResult, run_command }

const corner = "0 0 10 0\n10 0 10 10\n"

fn with_tool(scene: fn()) {
  scenarios.run(main, autostart: false, files: [("in", corner)], scene)
}

test "the artwork comes from a file or standard input" with scenarios {
  with_tool(() => {
    expected = CommandResult { stdout: "2 segments, 1 joined\n" }
    expect run_command("in") == expected
    expect run_command("-", input: corner) == expected
    expect run_command("", input: corner) == expected
  })
}

test "bad artwork exits with 1, and a missing file with 2" with scenarios {
  with_tool(() => {
    expect run_command("", input: "0 0 1 1\n0 0 1\n") == CommandResult {
      exit_code: 1,
      stderr: "cutjoin: line 2: expected four numbers, x1 y1 x2 y2\n",
    }

    expect run_command("x")
      == CommandResult { exit_code: 2, stderr: "cutjoin: \"x\": no such file or folder\n" }
  })
}

test "a tolerance that isn't a length is refused" with scenarios {
  with_tool(() => {
    result = run_command("in --tolerance={each("-1", "wide", "1e7")}")
    expect result.exit_code == 2 and result.stderr.contains("must be from 0 to 1000000 mm")
  })
}
