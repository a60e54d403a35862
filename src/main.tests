// These tests run the real main on a simulated machine.
import server/scenarios { CommandResult, check_all_or_nothing, read_file, run_command }
import ./testing/running { expect_plan, planned, refused, result_of, with_tool }

const triangle = "0 0 10 0\n10 0 10 10\n0 0 10 10\n"

test "the artwork comes from a file or standard input" with scenarios {
  with_tool(triangle, () => {
    expected = CommandResult {
      stdout: "path 1 closed\nmove 0 0\ncut 10 0 line 1\ncut 10 10 line 2\ncut 0 0 line 3\n",
      stderr: "3 segments cut, 0 discarded, 1 closed path, 0 open paths\n",
    }

    expect run_command("in") == expected
    expect run_command("-", input: triangle) == expected
    expect run_command("", input: triangle) == expected
  })
}

test "bad artwork exits with 1, and a missing file with 2" with scenarios {
  with_tool(triangle, () => {
    expect run_command("", input: "0 0 1 1\n0 0 1\n") == CommandResult {
      exit_code: 1,
      stderr: "cutjoin: line 2: expected four numbers, x1 y1 x2 y2\n",
    }

    expect run_command("x")
      == CommandResult { exit_code: 2, stderr: "cutjoin: \"x\": no such file or folder\n" }
  })
}

test "a tolerance that isn't a length is refused" with scenarios {
  with_tool(triangle, () => {
    result = run_command("in --tolerance={each("-1", "wide", "1e7")}")
    expect result.exit_code == 2 and result.stderr.contains("must be from 0 to 1000000 mm")
  })
}

test "near misses are bridged, and each discard has its reason" with scenarios {
  input = """
    0 0 10 0
    50 50 50.05 50
    10.03 0.04 5 8
    5 8 -0.01 0
    10 0.01 0 0
    3 3 3 3
    """
  with_tool(triangle, () => {
    expect run_command("", input: input).stdout == """
      path 1 closed
      move 0 0
      cut 10 0 line 1
      bridge 10.03 0.04
      cut 5 8 line 3
      cut -0.01 0 line 4
      bridge 0 0
      discard line 2 speck
      discard line 5 double of line 1
      discard line 6 zero-length

      """
    expect run_command("-t 0.049999", input: input).stderr
      == "4 segments cut, 2 discarded, 0 closed paths, 2 open paths\n"
  })
}

test "empty artwork gives an empty plan" with scenarios {
  with_tool(triangle, () => {
    expect run_command("", input: "# nothing\n")
      == CommandResult { stderr: "0 segments cut, 0 discarded, 0 closed paths, 0 open paths\n" }
  })
}

test "a letter with a gap has its counter cut first, and its open ends listed" with scenarios {
  input = """
    0 0 30 0
    30 0 15 40
    15 40 0.3 0.4
    10 10 20 10
    20 10 15 25
    15 25 10 10
    """
  with_tool(triangle, () => {
    expect run_command("", input: input).stdout == """
      path 1 closed
      move 10 10
      cut 20 10 line 4
      cut 15 25 line 5
      cut 10 10 line 6
      path 2 open
      move 0 0
      cut 30 0 line 1
      cut 15 40 line 2
      cut 0.3 0.4 line 3
      open 0 0 path 2 line 1 gap 0.5 to 0.3 0.4
      open 0.3 0.4 path 2 line 3 gap 0.5 to 0 0

      """
  })
}

test "the SVG has the paths in cutting order, at true size" with scenarios {
  with_tool(triangle, () => {
    result = run_command("--svg out.svg", input: "0 0 10 0\n10 0.01 10 10\n0 0 10 10\n6 2 8 2.5\n")
    expect result.exit_code == 0 and result.stdout.starts_with("path 1 open")
    expect read_file("out.svg") == """
      <svg xmlns="http://www.w3.org/2000/svg" width="12mm" height="12mm"
        viewBox="-1 -1 12 12" fill="none" stroke="black" stroke-width="0.2">
      <path stroke="red" d="M6 2 L8 2.5"/>
      <path d="M0 0 L10 0 L10 0.01 L10 10 L0 0 Z"/>
      </svg>

      """
  })
}

test "the SVG never replaces the artwork" with scenarios {
  artwork = each(triangle, "0 0 10 0\n")
  with_tool(artwork, () => {
    expect run_command("in --svg ./in") == refused(2, "--svg names the input file")
    expect read_file("in") == artwork
  })
}

test "an SVG that can't be saved exits with 3" with scenarios {
  with_tool(triangle, () => {
    expect run_command("in --svg missing/out.svg").exit_code == 3
  })
}

test "whatever fails, no partial SVG is left for the cutter" with scenarios {
  with_tool(triangle, () => check_all_or_nothing("in --svg out.svg"))
}

test "a path that's formatted in several runs, stretches and batches has no seams" with scenarios {
  var input = "", listed = "path 1 closed\nmove 0 0\n", drawn = "M0 0"
  for n in 0..9000 {
    input.add("{n} 0 {n}.99 0\n")
    if n > 0 {
      listed.add("bridge {n} 0\n")
      drawn.add(" L{n} 0")
    }

    listed.add("cut {n}.99 0 line {n + 1}\n")
    drawn.add(" L{n}.99 0")
  }

  input.add("8999.99 0 5 5\n5 5 0 0.01\n")
  with_tool(triangle, () => {
    expect run_command("--svg out.svg", input: input).stdout
      == "{listed}cut 5 5 line 9001\ncut 0 0.01 line 9002\nbridge 0 0\n"
    expect read_file("out.svg") is some(picture) and picture.contains("\"{drawn} L5 5 L0 0.01 Z\"")
  })
}

test "both sides of a sharp point are cut" with scenarios {
  input = """
    0 0 0.2 0.02
    0.2 0.02 20 2
    20 2 20 -2
    20 -2 0.2 -0.02
    0.2 -0.02 0 0
    """
  expected = """
    path 1 closed
    move 0 0
    cut 0.2 0.02 line 1
    cut 20 2 line 2
    cut 20 -2 line 3
    cut 0.2 -0.02 line 4
    cut 0 0 line 5
    """
  expect_plan("", input, expected)
}

test "both sides of a notch are cut, in any order and direction" with scenarios {
  input = """
    0 0 60 0
    10.8 20.016 10.4 20.008
    10 20 10.4 19.992
    60 19 11.2 19.976
    10.8 20.016 11.2 20.024
    0 40 60 40
    10.8 19.984 10.4 19.992
    10 20 10.4 20.008
    60 0 60 19
    10.8 19.984 11.2 19.976
    60 21 11.2 20.024
    0 0 0 40
    60 40 60 21
    """
  expected = """
    path 1 closed
    move 0 0
    cut 60 0 line 1
    cut 60 19 line 9
    cut 11.2 19.976 line 4
    cut 10.8 19.984 line 10
    cut 10.4 19.992 line 7
    cut 10 20 line 3
    cut 10.4 20.008 line 8
    cut 10.8 20.016 line 2
    cut 11.2 20.024 line 5
    cut 60 21 line 11
    cut 60 40 line 13
    cut 0 40 line 6
    cut 0 0 line 12
    """
  expect_plan("", input, expected)
}

test "exact copies are dropped from an outline with a sharp point" with scenarios {
  input = """
    0 0 0.2 0.02
    0.2 0.02 20 2
    20 2 20 -2
    20 -2 0.2 -0.02
    0.2 -0.02 0 0
    0.2 0.02 0 0
    20 -2 20 2
    """
  expected = """
    path 1 closed
    move 0 0
    cut 0.2 0.02 line 1
    cut 20 2 line 2
    cut 20 -2 line 3
    cut 0.2 -0.02 line 4
    cut 0 0 line 5
    discard line 6 double of line 1
    discard line 7 double of line 3
    """
  expect_plan("", input, expected)
}

test "a sharp point is cut where its ends miss slightly" with scenarios {
  input = """
    0 0.001 0.2 0.02
    0.202 0.02 20 2
    20 2.003 20 -2
    20 -2 0.203 -0.02
    0.2 -0.02 0.001 -0.001
    """
  expected = """
    path 1 closed
    move 0 0.001
    cut 0.2 0.02 line 1
    bridge 0.202 0.02
    cut 20 2 line 2
    bridge 20 2.003
    cut 20 -2 line 3
    cut 0.203 -0.02 line 4
    bridge 0.2 -0.02
    cut 0.001 -0.001 line 5
    bridge 0 0.001
    """
  expect_plan("", input, expected)
}

test "a sharp point is cut when the outline has a gap elsewhere" with scenarios {
  input = """
    0 0 0.2 0.02
    0.2 0.02 20 2
    20 2 20 0.5
    20 0 20 -2
    20 -2 0.2 -0.02
    0.2 -0.02 0 0
    """
  expected = """
    path 1 open
    move 20 0
    cut 20 -2 line 4
    cut 0.2 -0.02 line 5
    cut 0 0 line 6
    cut 0.2 0.02 line 1
    cut 20 2 line 2
    cut 20 0.5 line 3
    open 20 0 path 1 line 4 gap 0.5 to 20 0.5
    open 20 0.5 path 1 line 3 gap 0.5 to 20 0
    """
  expect_plan("", input, expected)
}

test "a near copy that shares an end with its original is dropped" with scenarios {
  input = """
    0 0 10 0
    10 0 10 10
    10 10 0 10
    0 10 0 0
    0 0 10 0.02
    """
  expected = """
    path 1 closed
    move 0 0
    cut 10 0 line 1
    cut 10 10 line 2
    cut 0 10 line 3
    cut 0 0 line 4
    discard line 5 double of line 1
    """
  expect_plan("", input, expected)
}

test "an outline that's drawn twice is cut once" with scenarios {
  input = """
    0 0 10 0
    10 0 5 8
    5 8 0 0
    0.01 0.01 10.01 0.01
    10.01 0.01 5.01 8.01
    5.01 8.01 0.01 0.01
    """
  expected = """
    path 1 closed
    move 0 0
    cut 10 0 line 1
    cut 5 8 line 2
    cut 0 0 line 3
    discard line 4 double of line 1
    discard line 5 double of line 2
    discard line 6 double of line 3
    """
  expect_plan("", input, expected)
}

test "an open stroke that's drawn twice is cut once" with scenarios {
  input = """
    0 0 10 0
    0 0 10 0.02
    """
  expected = """
    path 1 open
    move 0 0
    cut 10 0 line 1
    open 0 0 path 1 line 1
    open 10 0 path 1 line 1
    discard line 2 double of line 1
    """
  expect_plan("", input, expected)
}

test "a frame whose sides run on waits for the panel that nearly fills it" with scenarios {
  input = """
    -5 0 0 0
    0 0 100 0
    100 0 105 0
    -5 60 0 60
    0 60 100 60
    100 60 105 60
    0 -4 0 0
    0 0 0 60
    0 60 0 64
    100 -4 100 0
    100 0 100 60
    100 60 100 64
    2 2 98 2
    98 2 98 58
    98 58 2 58
    2 58 2 2
    30 20 70 20
    70 20 70 40
    70 40 30 40
    30 40 30 20
    """
  expected = """
    path 1 closed
    move 30 20
    cut 70 20 line 17
    cut 70 40 line 18
    cut 30 40 line 19
    cut 30 20 line 20
    path 2 closed
    move 2 2
    cut 98 2 line 13
    cut 98 58 line 14
    cut 2 58 line 15
    cut 2 2 line 16
    path 3 open
    move 0 -4
    cut 0 0 line 7
    cut 0 60 line 8
    cut 0 64 line 9
    path 4 open
    move 100 -4
    cut 100 0 line 10
    cut 100 60 line 11
    cut 100 64 line 12
    path 5 open
    move -5 0
    cut 0 0 line 1
    cut 100 0 line 2
    cut 105 0 line 3
    path 6 open
    move -5 60
    cut 0 60 line 4
    cut 100 60 line 5
    cut 105 60 line 6
    open 0 -4 path 3 line 7 gap 6.403124 to -5 0
    open 0 64 path 3 line 9 gap 6.403124 to -5 60
    open 100 -4 path 4 line 10 gap 6.403124 to 105 0
    open 100 64 path 4 line 12 gap 6.403124 to 105 60
    open -5 0 path 5 line 1 gap 6.403124 to 0 -4
    open 105 0 path 5 line 3 gap 6.403124 to 100 -4
    open -5 60 path 6 line 4 gap 6.403124 to 0 64
    open 105 60 path 6 line 6 gap 6.403124 to 100 64
    """
  expect_plan("", input, expected)
}

test "a frame waits for a hole whose stroke leads out of it" with scenarios {
  input = """
    0 0 100 0
    100 0 100 60
    100 60 0 60
    0 60 0 0
    40 20 60 20
    60 20 60 40
    60 40 40 40
    40 40 40 20
    60 20 300 20
    """
  expected = """
    path 1 open
    move 60 20
    cut 60 40 line 6
    cut 40 40 line 7
    cut 40 20 line 8
    cut 60 20 line 5
    cut 300 20 line 9
    path 2 closed
    move 0 0
    cut 100 0 line 1
    cut 100 60 line 2
    cut 0 60 line 3
    cut 0 0 line 4
    open 60 20 path 1 line 6 gap 240 to 300 20
    open 300 20 path 1 line 9 gap 240 to 60 20
    """
  expect_plan("", input, expected)
}

test "a hole with a slit is cut by itself, before the shape between it and its outline"
    with scenarios {
  input = """
    0 0 100 0
    100 0 100 100
    100 100 0 100
    0 100 0 60
    0 60 10 50
    10 50 0 50
    0 50 0 0
    10 50 40 50
    40 50 60 50
    60 50 60 70
    60 70 40 70
    40 70 40 50
    30 30 80 30
    80 30 80 80
    80 80 30 80
    30 80 30 30
    """
  expected = """
    path 1 closed
    move 40 50
    cut 60 50 line 9
    cut 60 70 line 10
    cut 40 70 line 11
    cut 40 50 line 12
    path 2 closed
    move 30 30
    cut 80 30 line 13
    cut 80 80 line 14
    cut 30 80 line 15
    cut 30 30 line 16
    path 3 open
    move 40 50
    cut 10 50 line 8
    cut 0 50 line 6
    cut 0 0 line 7
    cut 100 0 line 1
    cut 100 100 line 2
    cut 0 100 line 3
    cut 0 60 line 4
    cut 10 50 line 5
    open 40 50 path 3 line 8 gap 30 to 10 50
    open 10 50 path 3 line 5 gap 30 to 40 50
    """
  expect_plan("", input, expected)
}

test "a hole with a stub that meets its outline at a notch is cut by itself" with scenarios {
  input = """
    0 0 100 0
    100 0 100 100
    100 100 0 100
    0 100 0 60
    0 60 20 50
    20 50 0 40
    0 40 0 0
    20 50 60 30
    60 30 60 70
    60 70 20 50
    60 70 80 80
    """
  expected = """
    path 1 closed
    move 20 50
    cut 60 30 line 8
    cut 60 70 line 9
    cut 20 50 line 10
    path 2 open
    move 60 70
    cut 80 80 line 11
    path 3 closed
    move 0 0
    cut 100 0 line 1
    cut 100 100 line 2
    cut 0 100 line 3
    cut 0 60 line 4
    cut 20 50 line 5
    cut 0 40 line 6
    cut 0 0 line 7
    open 60 70 path 2 line 11
    open 80 80 path 2 line 11
    """
  expect_plan("", input, expected)
}

test "a frame with near misses at its corners waits for its panel" with scenarios {
  input = """
    -5 0 0 0
    0.01 0 100 0
    100.01 0 105 0
    -5 60 0 60
    0.01 60 100 60
    100.01 60 105 60
    0 -4 0 -0.01
    0 0.01 0 59.99
    0 60.01 0 64
    100 -4 100 -0.01
    100 0.01 100 59.99
    100 60.01 100 64
    2 2 98 2
    98 2 98 58
    98 58 2 58
    2 58 2 2
    """
  expected = """
    path 1 closed
    move 2 2
    cut 98 2 line 13
    cut 98 58 line 14
    cut 2 58 line 15
    cut 2 2 line 16
    path 2 open
    move 0 -4
    cut 0 -0.01 line 7
    bridge 0 0.01
    cut 0 59.99 line 8
    bridge 0 60.01
    cut 0 64 line 9
    path 3 open
    move 100 -4
    cut 100 -0.01 line 10
    bridge 100 0.01
    cut 100 59.99 line 11
    bridge 100 60.01
    cut 100 64 line 12
    path 4 open
    move -5 0
    cut 0 0 line 1
    bridge 0.01 0
    cut 100 0 line 2
    bridge 100.01 0
    cut 105 0 line 3
    path 5 open
    move -5 60
    cut 0 60 line 4
    bridge 0.01 60
    cut 100 60 line 5
    bridge 100.01 60
    cut 105 60 line 6
    open 0 -4 path 2 line 7 gap 6.403124 to -5 0
    open 0 64 path 2 line 9 gap 6.403124 to -5 60
    open 100 -4 path 3 line 10 gap 6.403124 to 105 0
    open 100 64 path 3 line 12 gap 6.403124 to 105 60
    open -5 0 path 4 line 1 gap 6.403124 to 0 -4
    open 105 0 path 4 line 3 gap 6.403124 to 100 -4
    open -5 60 path 5 line 4 gap 6.403124 to 0 64
    open 105 60 path 5 line 6 gap 6.403124 to 100 64
    """
  expect_plan("", input, expected)
}

test "a frame doesn't wait for a panel beside it" with scenarios {
  input = """
    -5 0 0 0
    0 0 100 0
    100 0 105 0
    -5 60 0 60
    0 60 100 60
    100 60 105 60
    0 -4 0 0
    0 0 0 60
    0 60 0 64
    100 -4 100 0
    100 0 100 60
    100 60 100 64
    110 2 206 2
    206 2 206 58
    206 58 110 58
    110 58 110 2
    """
  expected = """
    path 1 open
    move 0 -4
    cut 0 0 line 7
    cut 0 60 line 8
    cut 0 64 line 9
    path 2 open
    move 100 -4
    cut 100 0 line 10
    cut 100 60 line 11
    cut 100 64 line 12
    path 3 open
    move -5 0
    cut 0 0 line 1
    cut 100 0 line 2
    cut 105 0 line 3
    path 4 open
    move -5 60
    cut 0 60 line 4
    cut 100 60 line 5
    cut 105 60 line 6
    path 5 closed
    move 110 2
    cut 206 2 line 13
    cut 206 58 line 14
    cut 110 58 line 15
    cut 110 2 line 16
    open 0 -4 path 1 line 7 gap 6.403124 to -5 0
    open 0 64 path 1 line 9 gap 6.403124 to -5 60
    open 100 -4 path 2 line 10 gap 6.403124 to 105 0
    open 100 64 path 2 line 12 gap 6.403124 to 105 60
    open -5 0 path 3 line 1 gap 6.403124 to 0 -4
    open 105 0 path 3 line 3 gap 6.403124 to 100 -4
    open -5 60 path 4 line 4 gap 6.403124 to 0 64
    open 105 60 path 4 line 6 gap 6.403124 to 100 64
    """
  expect_plan("", input, expected)
}

test "the knife goes straight on from a hole into a stroke that stays inside the frame"
    with scenarios {
  input = """
    0 0 100 0
    100 0 100 60
    100 60 0 60
    0 60 0 0
    40 20 60 20
    60 20 60 40
    60 40 40 40
    40 40 40 20
    60 20 80 20
    """
  expected = """
    path 1 open
    move 60 20
    cut 60 40 line 6
    cut 40 40 line 7
    cut 40 20 line 8
    cut 60 20 line 5
    cut 80 20 line 9
    path 2 closed
    move 0 0
    cut 100 0 line 1
    cut 100 60 line 2
    cut 0 60 line 3
    cut 0 0 line 4
    open 60 20 path 1 line 6 gap 20 to 80 20
    open 80 20 path 1 line 9 gap 20 to 60 20
    """
  expect_plan("", input, expected)
}

test "a list may have comments, commas, tabs, exponents and CR LF" with scenarios {
  input = "# from a customer\r\n\r\n0,0,1e1,0\r\n10 0\t10 10 # a side\r\n"
    + "5 5 5 5\r\n20 20 20.03 20.04\r\n10 10 0.0000004 0"
  plan = """
    path 1 closed
    move 0 0
    cut 10 0 line 3
    cut 10 10 line 4
    cut 0 0 line 7
    discard line 5 zero-length
    discard line 6 speck
    """
  expect result_of("", input)
    == planned(plan, "3 segments cut, 2 discarded, 1 closed path, 0 open paths")
}

test "of two bad lines, the first is named" with scenarios {
  expect result_of("", "0 0 10 0\n10 0 10\n0 0 1 1e9\n")
    == refused(1, "line 2: expected four numbers, x1 y1 x2 y2")
}

test "an SVG on standard output comes ahead of the plan, with its bridges" with scenarios {
  input = """
    0 0 20 0
    20 0 20 15
    20.03 0.04 40 0
    50 0 60 0
    60 0 55 8
    55 8 50 0
    """

  plan = """
    <svg xmlns="http://www.w3.org/2000/svg" width="62mm" height="17mm"
      viewBox="-1 -1 62 17" fill="none" stroke="black" stroke-width="0.2">
    <path stroke="red" d="M20 0 L20 15"/>
    <path stroke="red" d="M0 0 L20 0 L20.03 0.04 L40 0"/>
    <path d="M50 0 L60 0 L55 8 L50 0 Z"/>
    </svg>
    path 1 open
    move 20 0
    cut 20 15 line 2
    path 2 open
    move 0 0
    cut 20 0 line 1
    bridge 20.03 0.04
    cut 40 0 line 3
    path 3 closed
    move 50 0
    cut 60 0 line 4
    cut 55 8 line 5
    cut 50 0 line 6
    open 20 0 path 1 line 2 gap 20 to 0 0
    open 20 15 path 1 line 2 gap 25 to 0 0
    open 0 0 path 2 line 1 gap 20 to 20 0
    open 40 0 path 2 line 3 gap 20 to 20 0
    """

  expect_plan("--svg /dev/stdout", input, plan)
}

test "two boxes that share a side cut their decals, then that side, then their outline"
    with scenarios {
  input = """
    0 0 20 0
    20 0 40 0
    40 0 40 20
    40 20 20 20
    20 20 0 20
    0 20 0 0
    20 0 20 20
    25 5 35 5
    35 5 30 15
    30 15 25 5
    5 5 15 5
    15 5 10 15
    10 15 5 5
    """

  plan = """
    path 1 closed
    move 5 5
    cut 15 5 line 11
    cut 10 15 line 12
    cut 5 5 line 13
    path 2 closed
    move 25 5
    cut 35 5 line 8
    cut 30 15 line 9
    cut 25 5 line 10
    path 3 open
    move 20 0
    cut 20 20 line 7
    path 4 closed
    move 0 0
    cut 20 0 line 1
    cut 40 0 line 2
    cut 40 20 line 3
    cut 20 20 line 4
    cut 0 20 line 5
    cut 0 0 line 6
    open 20 0 path 3 line 7
    open 20 20 path 3 line 7
    """

  expect_plan("", input, plan)
}
