// These tests give drawings to the real main, on a simulated machine.
import server/scenarios { CommandResult, read_file, run_command }
import ../main
import ./samples { file_of, lines_of, units }

// Runs it on a file, and on standard input.
fn expect_result(options: Str, text: Str, expected: CommandResult) {
  scenarios.run(main.main, autostart: false, files: [("in", text)], () => {
    expect run_command("in {options}") == expected
    expect run_command(options, input: text) == expected
  })
}

fn refused(exit_code: Int, message: Str) -> CommandResult {
  CommandResult { exit_code, stderr: "cutjoin: {message}\n" }
}

test "a plan has the drawing's lines and its skips, and the SVG has every y negated"
    with scenarios {
  text = file_of("0 LINE 10 0 20 0 11 3 21 4 0 TEXT 0 LINE 10 3 20 4 11 0 21 0", units("6"))
  stdout = """
    <svg xmlns="http://www.w3.org/2000/svg" width="32mm" height="42mm"
      viewBox="-1 -41 32 42" fill="none" stroke="black" stroke-width="0.2">
    <path stroke="red" d="M0 0 L30 -40"/>
    </svg>
    path 1 open
    move 0 0
    cut 30 40 line 6
    open 0 0 path 1 line 6
    open 30 40 path 1 line 6
    discard line 18 double of line 6
    skip line 16 TEXT unsupported

    """
  stderr = "1 segment cut, 1 discarded, 0 closed paths, 1 open path, 1 skipped\n"
  expect_result("--units cm --svg /dev/stdout", text, CommandResult { stdout, stderr })
}

test "a comment or a type's name may be of any length" with scenarios {
  long = "X".repeat(each(1, 240, 9000))
  expect_result("", "999\n{long}\n{file_of("0 {long}")}", CommandResult {
    stdout: "skip line 8 {long} unsupported\n",
    stderr: "0 segments cut, 0 discarded, 0 closed paths, 0 open paths, 1 skipped\n",
  })
}

test "a drawing that's cut short, binary or in an unknown unit writes nothing" with scenarios {
  short = lines_of("0 SECTION 2 ENTITIES 0 LINE 10 0 20 0 11 10 21 0 0 LINE 10 10 20 0 11 10 21 10")
  svg = "--svg /dev/stdout"
  expect_result(svg, short, refused(1, "line 24: the file ends before EOF"))
  expect_result(
    svg,
    "AutoCAD Binary DXF\r\n",
    refused(1, "line 1: this is a binary DXF, so save it as a text (ASCII) DXF"),
  )
  expect_result(
    svg,
    file_of("", units("3")),
    refused(1, "line 18: unknown $INSUNITS code, so give the unit with --units"),
  )
}

test "--units has to name a unit, and come with a drawing" with scenarios {
  expect_result(
    "--units {each("in", "mm")}",
    each("0 0 1 0\n", "", "bad"),
    refused(2, "--units is only for DXF, and a plain list is in mm"),
  )
  scenarios.run(main.main, autostart: false, () => {
    result = run_command("--units yd", input: file_of(""))
    expect result.exit_code == 2 and result.stderr.contains("--units")
  })
}
