// These tests run the real main with --nearest, on a simulated machine.
import server/scenarios { CommandResult, read_file, run_command }
import ../input/dxf/samples { lines_of }
import ../testing/running { expect_plan, result_of, with_tool }

test "the knife goes along one row and back along the next" with scenarios {
  input = """
    0 0 10 0
    10 0 5 10
    5 10 0 0
    20 0 30 0
    30 0 25 10
    25 10 20 0
    40 0 50 0
    50 0 45 10
    45 10 40 0
    5 200 15 200
    15 200 10 210
    10 210 5 200
    25 200 35 200
    35 200 30 210
    30 210 25 200
    """
  plan = """
    path 1 closed
    move 0 0
    cut 10 0 line 1
    cut 5 10 line 2
    cut 0 0 line 3
    path 2 closed
    move 20 0
    cut 30 0 line 4
    cut 25 10 line 5
    cut 20 0 line 6
    path 3 closed
    move 40 0
    cut 50 0 line 7
    cut 45 10 line 8
    cut 40 0 line 9
    path 4 closed
    move 25 200
    cut 35 200 line 13
    cut 30 210 line 14
    cut 25 200 line 15
    path 5 closed
    move 5 200
    cut 15 200 line 10
    cut 10 210 line 11
    cut 5 200 line 12
    """
  expect_plan("--nearest", input, plan)
  usual = """
    path 1 closed
    move 0 0
    cut 10 0 line 1
    cut 5 10 line 2
    cut 0 0 line 3
    path 2 closed
    move 5 200
    cut 15 200 line 10
    cut 10 210 line 11
    cut 5 200 line 12
    path 3 closed
    move 20 0
    cut 30 0 line 4
    cut 25 10 line 5
    cut 20 0 line 6
    path 4 closed
    move 25 200
    cut 35 200 line 13
    cut 30 210 line 14
    cut 25 200 line 15
    path 5 closed
    move 40 0
    cut 50 0 line 7
    cut 45 10 line 8
    cut 40 0 line 9
    """
  expect_plan("", input, usual)
}

test "the knife goes on from an open path's far end, and open ends are listed in the new order"
    with scenarios {
  input = """
    0 0 100 0
    10 20 30 20
    105 10 140 10
    90 60 120 60
    100 0 0 0
    """
  plan = """
    path 1 open
    move 0 0
    cut 100 0 line 1
    path 2 open
    move 105 10
    cut 140 10 line 3
    path 3 open
    move 90 60
    cut 120 60 line 4
    path 4 open
    move 10 20
    cut 30 20 line 2
    open 0 0 path 1 line 1 gap 22.360679 to 10 20
    open 100 0 path 1 line 1 gap 11.180339 to 105 10
    open 105 10 path 2 line 3 gap 11.180339 to 100 0
    open 140 10 path 2 line 3 gap 41.231056 to 100 0
    open 90 60 path 3 line 4 gap 52.201532 to 105 10
    open 120 60 path 3 line 4 gap 52.201532 to 105 10
    open 10 20 path 4 line 2 gap 22.360679 to 0 0
    open 30 20 path 4 line 2 gap 36.055512 to 0 0
    discard line 5 double of line 1
    """
  expect_plan("--nearest", input, plan)
}

test "a tie goes to the path that is earlier without the option" with scenarios {
  input = """
    30 40 30 45
    0 50 0 55
    -48 14 -48 19
    """
  plan = """
    path 1 open
    move -48 14
    cut -48 19 line 3
    path 2 open
    move 0 50
    cut 0 55 line 2
    path 3 open
    move 30 40
    cut 30 45 line 1
    open -48 14 path 1 line 3 gap 60 to 0 50
    open -48 19 path 1 line 3 gap 57.140178 to 0 50
    open 0 50 path 2 line 2 gap 30.413812 to 30 45
    open 0 55 path 2 line 2 gap 31.622776 to 30 45
    open 30 40 path 3 line 1 gap 31.622776 to 0 50
    open 30 45 path 3 line 1 gap 30.413812 to 0 50
    """
  expect_plan("--nearest", input, plan)
}

test "distance is measured in a straight line" with scenarios {
  input = """
    -60 0 -50 0
    -50 0 -55 10
    -55 10 -60 0
    0 48 10 48
    10 48 5 58
    5 58 0 48
    30 30 40 30
    40 30 35 40
    35 40 30 30
    38 -38 48 -38
    48 -38 43 -28
    43 -28 38 -38
    """
  plan = """
    path 1 closed
    move 30 30
    cut 40 30 line 7
    cut 35 40 line 8
    cut 30 30 line 9
    path 2 closed
    move 0 48
    cut 10 48 line 4
    cut 5 58 line 5
    cut 0 48 line 6
    path 3 closed
    move -60 0
    cut -50 0 line 1
    cut -55 10 line 2
    cut -60 0 line 3
    path 4 closed
    move 38 -38
    cut 48 -38 line 10
    cut 43 -28 line 11
    cut 38 -38 line 12
    """
  expect_plan("--nearest", input, plan)
}

test "a tolerance still closes a path with a bridge" with scenarios {
  input = """
    0 0 10 0
    10 0 5 8
    5 8 0.2 0
    3 90 13 90
    13 90 8 100
    8 100 3 90
    30 0 40 0
    40 0 35 10
    35 10 30 0
    """
  plan = """
    path 1 closed
    move 0 0
    cut 10 0 line 1
    cut 5 8 line 2
    cut 0.2 0 line 3
    bridge 0 0
    path 2 closed
    move 30 0
    cut 40 0 line 7
    cut 35 10 line 8
    cut 30 0 line 9
    path 3 closed
    move 3 90
    cut 13 90 line 4
    cut 8 100 line 5
    cut 3 90 line 6
    """
  expect_plan("--nearest -t 0.5", input, plan)
}

test "the copies of a DXF's block are put in the nearest order" with scenarios {
  words = """
    0 SECTION 2 HEADER 9 $INSUNITS 70 5 0 ENDSEC
    0 SECTION 2 BLOCKS 0 BLOCK 2 D 70 0 10 0 20 0
    0 LWPOLYLINE 90 3 70 1 10 0 20 0 10 1 20 0 10 0.5 20 1 0 ENDBLK 0 ENDSEC
    0 SECTION 2 ENTITIES 0 INSERT 2 D 10 1 20 1 70 2 71 2 44 2 45 10
    0 TEXT 10 0 20 0 1 proof 0 ENDSEC 0 EOF
    """
  plan = """
    path 1 closed
    move 10 10
    cut 20 10 line 52
    cut 15 20 line 52
    cut 10 10 line 52
    path 2 closed
    move 30 10
    cut 40 10 line 52
    cut 35 20 line 52
    cut 30 10 line 52
    path 3 closed
    move 30 110
    cut 40 110 line 52
    cut 35 120 line 52
    cut 30 110 line 52
    path 4 closed
    move 10 110
    cut 20 110 line 52
    cut 15 120 line 52
    cut 10 110 line 52
    skip line 68 TEXT unsupported
    """
  expect_plan("--nearest", lines_of(words), plan)
}

test "the SVG is in the new order, in which a counter still precedes its letter" with scenarios {
  letter = "0 0 30 0\n30 0 15 40\n15 40 0 0\n10 10 20 10\n20 10 15 25\n15 25 10 10\n"
  with_tool("{letter}-50 0 -40 0\n", () => {
    expect run_command("in --nearest --svg out.svg").exit_code == 0
    expect read_file("out.svg") == """
      <svg xmlns="http://www.w3.org/2000/svg" width="82mm" height="42mm"
        viewBox="-51 -1 82 42" fill="none" stroke="black" stroke-width="0.2">
      <path d="M10 10 L20 10 L15 25 L10 10 Z"/>
      <path d="M0 0 L30 0 L15 40 L0 0 Z"/>
      <path stroke="red" d="M-50 0 L-40 0"/>
      </svg>

      """
  })
}

test "the help describes --nearest, and the option changes no exit code" with scenarios {
  expect result_of("--help", "").stdout.contains("--nearest           go to the nearest path next")
  input = each("", "1 1 1 1\n", "0 0 1\n")
  expect result_of("--nearest", input) == result_of("", input)
}

test "an outline waits for a counter with a gap" with scenarios {
  input = """
    0 0 40 0
    40 0 40 40
    40 40 0 40
    0 40 0 0
    10 10 30 10
    30 10 30 30
    30 30 10 30
    10 30 10 10.5
    """
  plan = """
    path 1 open
    move 10 10
    cut 30 10 line 5
    cut 30 30 line 6
    cut 10 30 line 7
    cut 10 10.5 line 8
    path 2 closed
    move 0 0
    cut 40 0 line 1
    cut 40 40 line 2
    cut 0 40 line 3
    cut 0 0 line 4
    open 10 10 path 1 line 5 gap 0.5 to 10 10.5
    open 10 10.5 path 1 line 8 gap 0.5 to 10 10
    """
  expect_plan("--nearest", input, plan)
}

test "an outline waits for a slit, and for a divider that ends on it" with scenarios {
  input = """
    0 0 100 0
    100 0 100 100
    100 100 0 100
    0 100 0 0
    40 50 60 50
    80 0 80 100
    150 0 190 0
    190 0 190 40
    190 40 150 40
    150 40 150 0
    170 10 170 30
    0 300 20 300
    """
  plan = """
    path 1 open
    move 40 50
    cut 60 50 line 5
    path 2 open
    move 80 0
    cut 80 100 line 6
    path 3 open
    move 170 10
    cut 170 30 line 11
    path 4 closed
    move 150 0
    cut 190 0 line 7
    cut 190 40 line 8
    cut 150 40 line 9
    cut 150 0 line 10
    path 5 closed
    move 0 0
    cut 100 0 line 1
    cut 100 100 line 2
    cut 0 100 line 3
    cut 0 0 line 4
    path 6 open
    move 0 300
    cut 20 300 line 12
    open 40 50 path 1 line 5 gap 64.031242 to 80 0
    open 60 50 path 1 line 5 gap 53.851648 to 80 0
    open 80 0 path 2 line 6 gap 53.851648 to 60 50
    open 80 100 path 2 line 6 gap 53.851648 to 60 50
    open 170 10 path 3 line 11 gap 90.553851 to 80 0
    open 170 30 path 3 line 11 gap 94.868329 to 80 0
    open 0 300 path 6 line 12 gap 215.406592 to 80 100
    open 20 300 path 6 line 12 gap 208.80613 to 80 100
    """
  expect_plan("--nearest", input, plan)
}

test "an outline with a gap waits for a slit" with scenarios {
  input = """
    0 0 60 0
    60 0 60 40
    60 40 0 40
    0 40 0 1
    20 20 40 20
    100 0 120 0
    5 90 25 90
    """
  plan = """
    path 1 open
    move 20 20
    cut 40 20 line 5
    path 2 open
    move 0 0
    cut 60 0 line 1
    cut 60 40 line 2
    cut 0 40 line 3
    cut 0 1 line 4
    path 3 open
    move 5 90
    cut 25 90 line 7
    path 4 open
    move 100 0
    cut 120 0 line 6
    open 20 20 path 1 line 5 gap 27.586228 to 0 1
    open 40 20 path 1 line 5 gap 44.283179 to 0 1
    open 0 0 path 2 line 1 gap 1 to 0 1
    open 0 1 path 2 line 4 gap 1 to 0 0
    open 5 90 path 3 line 7 gap 71.589105 to 20 20
    open 25 90 path 3 line 7 gap 70.178344 to 20 20
    open 100 0 path 4 line 6 gap 63.245553 to 40 20
    open 120 0 path 4 line 6 gap 82.462112 to 40 20
    """
  expect_plan("--nearest", input, plan)
}

test "an outline doesn't wait for a stroke in its hollow" with scenarios {
  input = """
    0 0 60 0
    60 0 60 40
    60 40 45 40
    45 40 45 10
    45 10 15 10
    15 10 15 40
    15 40 0 40
    0 40 0 0
    25 25 35 25
    """
  plan = """
    path 1 closed
    move 0 0
    cut 60 0 line 1
    cut 60 40 line 2
    cut 45 40 line 3
    cut 45 10 line 4
    cut 15 10 line 5
    cut 15 40 line 6
    cut 0 40 line 7
    cut 0 0 line 8
    path 2 open
    move 25 25
    cut 35 25 line 9
    open 25 25 path 2 line 9
    open 35 25 path 2 line 9
    """
  expect_plan("--nearest", input, plan)
}

test "a nest goes from the inside out, between a near neighbor and a far one" with scenarios {
  input = """
    0 0 50 0
    50 0 50 60
    50 60 0 60
    0 60 0 0
    10 10 40 10
    40 10 25 50
    25 50 10 10
    20 20 30 20
    30 20 25 35
    25 35 20 20
    -20 0 -10 0
    -10 0 -15 8
    -15 8 -20 0
    -90 0 -80 0
    -80 0 -85 8
    -85 8 -90 0
    """

  plan = """
    path 1 closed
    move -20 0
    cut -10 0 line 11
    cut -15 8 line 12
    cut -20 0 line 13
    path 2 closed
    move 20 20
    cut 30 20 line 8
    cut 25 35 line 9
    cut 20 20 line 10
    path 3 closed
    move 10 10
    cut 40 10 line 5
    cut 25 50 line 6
    cut 10 10 line 7
    path 4 closed
    move 0 0
    cut 50 0 line 1
    cut 50 60 line 2
    cut 0 60 line 3
    cut 0 0 line 4
    path 5 closed
    move -90 0
    cut -80 0 line 14
    cut -85 8 line 15
    cut -90 0 line 16
    """

  expect_plan("--nearest", input, plan)
}
