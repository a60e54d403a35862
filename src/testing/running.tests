// Helpers that run the real main on a simulated machine.
import server/scenarios { CommandResult, run_command }
import ../main

// The artwork is in the file "in".
pub fn with_tool(artwork: Str, scene: fn()) {
  scenarios.run(main.main, autostart: false, files: [("in", artwork)], scene)
}

// What the command gives. That has to be the same from a file as from standard input.
pub fn result_of(options: Str, artwork: Str) -> CommandResult {
  var result = CommandResult {}
  with_tool(artwork, () => {
    result = run_command("in {options}")
    expect run_command(options, input: artwork) == result
  })

  result
}

// `plan` has no last line feed. The summary has to be the same without any --nearest.
pub fn expect_plan(options: Str, artwork: Str, plan: Str) {
  usual = result_of(options.replace("--nearest", ""), artwork)
  expect result_of(options, artwork) == CommandResult { stdout: "{plan}\n", stderr: usual.stderr }
}

pub fn planned(plan: Str, summary: Str) -> CommandResult {
  CommandResult { stdout: "{plan}\n", stderr: "{summary}\n" }
}

pub fn refused(exit_code: Int, message: Str) -> CommandResult {
  CommandResult { exit_code, stderr: "cutjoin: {message}\n" }
}
