// These tests give drawings to the real main, on a simulated machine.
import server/scenarios { CommandResult }
import ../../testing/running { expect_plan, planned, refused, result_of }
import ./samples { file_of, lines_of, units }

test "a plan has the drawing's lines and its skips, and the SVG has every y negated"
    with scenarios {
  text = file_of("0 LINE 10 0 20 0 11 3 21 4 0 TEXT 0 LINE 10 3 20 4 11 0 21 0", units("6"))
  stdout = """
    <svg xmlns="http://www.w3.org/2000/svg" width="32mm" height="42mm"
      viewBox="-1 -41 32 42" fill="none" stroke="black" stroke-width="0.2">
    <path stroke="red" d="M0 0 L30 -40"/>
    </svg>
    path 1 open
    move 0 0
    cut 30 40 line 6
    open 0 0 path 1 line 6
    open 30 40 path 1 line 6
    discard line 18 double of line 6
    skip line 16 TEXT unsupported

    """
  stderr = "1 segment cut, 1 discarded, 0 closed paths, 1 open path, 1 skipped\n"
  expect result_of("--units cm --svg /dev/stdout", text) == CommandResult { stdout, stderr }
}

test "a comment or a type's name may be of any length" with scenarios {
  long = "X".repeat(each(1, 240, 9000))
  expect result_of("", "999\n{long}\n{file_of("0 {long}")}") == CommandResult {
    stdout: "skip line 8 {long} unsupported\n",
    stderr: "0 segments cut, 0 discarded, 0 closed paths, 0 open paths, 1 skipped\n",
  }
}

test "a drawing that's cut short, binary or in an unknown unit writes nothing" with scenarios {
  short = lines_of("0 SECTION 2 ENTITIES 0 LINE 10 0 20 0 11 10 21 0 0 LINE 10 10 20 0 11 10 21 10")
  svg = "--svg /dev/stdout"
  expect result_of(svg, short) == refused(1, "line 24: the file ends before EOF")
  expect result_of(svg, "AutoCAD Binary DXF\r\n")
    == refused(1, "line 1: this is a binary DXF, so save it as a text (ASCII) DXF")
  expect result_of(svg, file_of("", units("3")))
    == refused(1, "line 18: unknown $INSUNITS code, so give the unit with --units")
}

test "--units has to name a unit, and come with a drawing" with scenarios {
  expect result_of("--units {each("in", "mm")}", each("0 0 1 0\n", "", "bad"))
    == refused(2, "--units is only for DXF, and a plain list is in mm")
  result = result_of("--units yd", file_of(""))
  expect result.exit_code == 2 and result.stderr.contains("--units")
}

test "a sign with padding and CR LF is cut, and its guides and notes are listed" with scenarios {
  words = """
    999 sent-by-a-customer
    0 SECTION 2 HEADER 9 $INSUNITS 70 4 0 ENDSEC
    0 SECTION 2 TABLES 0 TABLE 2 LAYER 0 LAYER 2 Cut 70 0 62 7 0 LAYER 2 Guides 70 0 62 -5
    0 LAYER 2 Notes 70 1 62 3 0 ENDTAB 0 ENDSEC
    0 SECTION 2 ENTITIES
    0 LWPOLYLINE 8 Cut 90 4 70 1 10 0 20 0 10 60 20 0 10 60 20 40 10 0 20 40
    0 LINE 8 Cut 10 10 20 10 11 30 21 10
    0 LINE 8 Cut 10 20 20 30 11 30.02 21 10
    0 LINE 8 Cut 10 20 20 30 11 10 21 10
    0 LINE 8 Cut 10 30 20 10 11 10 21 10
    0 TEXT 8 Cut 10 35 20 15 40 8 1 OPEN
    0 LINE 8 GUIDES 10 0 20 20 11 60 21 20
    0 TEXT 8 Notes 10 0 20 50 40 3 1 red-vinyl
    0 LINE 67 1 8 Cut 10 -9 20 -9 11 99 21 -9
    0 SPLINE 8 Cut 70 8 71 3 72 0 73 0 74 3 11 40 21 5 11 45 21 9 11 50 21 5 0 ENDSEC 0 EOF
    """
  plan = """
    path 1 closed
    move 10 10
    cut 30 10 line 78
    bridge 30.02 10
    cut 20 30 line 90
    cut 10 10 line 102
    path 2 closed
    move 0 0
    cut 60 0 line 54
    cut 60 40 line 54
    cut 0 40 line 54
    cut 0 0 line 54
    discard line 114 double of line 78
    skip line 126 TEXT unsupported
    skip line 138 LINE hidden
    skip line 150 TEXT hidden
    skip line 162 LINE hidden
    skip line 176 SPLINE unsupported
    """
  expect result_of("", lines_of(words).replace("\n", " \r\n"))
    == planned(plan, "7 segments cut, 1 discarded, 2 closed paths, 0 open paths, 5 skipped")
}

test "a drawing in inches keeps its tolerance in millimeters" with scenarios {
  words = """
    0 SECTION 2 HEADER 9 $INSUNITS 70 1 0 ENDSEC
    0 SECTION 2 ENTITIES
    0 POLYLINE 66 1 70 0 0 VERTEX 10 0 20 0 0 VERTEX 10 2 20 0 0 VERTEX 10 2 20 1
    0 VERTEX 10 0 20 1 0 VERTEX 10 0 20 0.002 0 SEQEND
    0 POLYLINE 66 1 70 1 0 VERTEX 10 0.5 20 0.25 0 VERTEX 10 1.5 20 0.25
    0 VERTEX 10 1 20 0.75 0 SEQEND
    0 LINE 10 3 20 0 11 4 21 0
    0 LINE 10 4.001 20 0 11 4 21 1 0 ENDSEC 0 EOF
    """
  plan = """
    path 1 closed
    move 12.7 6.35
    cut 38.1 6.35 line 54
    cut 25.4 19.05 line 54
    cut 12.7 6.35 line 54
    path 2 open
    move 0 0
    cut 50.8 0 line 16
    cut 50.8 25.4 line 16
    cut 0 25.4 line 16
    cut 0 0.0508 line 16
    path 3 open
    move 76.2 0
    cut 101.6 0 line 80
    bridge 101.6254 0
    cut 101.6 25.4 line 90
    open 0 0 path 2 line 16 gap 0.0508 to 0 0.0508
    open 0 0.0508 path 2 line 16 gap 0.0508 to 0 0
    open 76.2 0 path 3 line 80 gap 35.921024 to 101.6 25.4
    open 101.6 25.4 path 3 line 90 gap 35.921024 to 76.2 0
    """
  expect result_of("", lines_of(words))
    == planned(plan, "9 segments cut, 0 discarded, 1 closed path, 2 open paths")
}

test "a mirrored arc that repeats a bulge is discarded piece by piece" with scenarios {
  words = """
    0 SECTION 2 ENTITIES
    0 LWPOLYLINE 90 4 70 1 10 0 20 0 42 0 10 4 20 0 42 1 10 4 20 2 42 0 10 0 20 2 42 0
    0 CIRCLE 10 2 20 1 40 0.5
    0 ARC 10 -4 20 1 40 1 50 90 51 270 210 0 220 0 230 -1 0 ENDSEC 0 EOF
    """
  plan = """
    path 1 closed
    move 1.5 1
    cut 1.53806 0.808658 line 36
    cut 1.646447 0.646447 line 36
    cut 1.808658 0.53806 line 36
    cut 2 0.5 line 36
    cut 2.191342 0.53806 line 36
    cut 2.353553 0.646447 line 36
    cut 2.46194 0.808658 line 36
    cut 2.5 1 line 36
    cut 2.46194 1.191342 line 36
    cut 2.353553 1.353553 line 36
    cut 2.191342 1.46194 line 36
    cut 2 1.5 line 36
    cut 1.808658 1.46194 line 36
    cut 1.646447 1.353553 line 36
    cut 1.53806 1.191342 line 36
    cut 1.5 1 line 36
    path 2 closed
    move 0 0
    cut 4 0 line 6
    cut 4.258819 0.034074 line 6
    cut 4.5 0.133975 line 6
    cut 4.707107 0.292893 line 6
    cut 4.866025 0.5 line 6
    cut 4.965926 0.741181 line 6
    cut 5 1 line 6
    cut 4.965926 1.258819 line 6
    cut 4.866025 1.5 line 6
    cut 4.707107 1.707107 line 6
    cut 4.5 1.866025 line 6
    cut 4.258819 1.965926 line 6
    cut 4 2 line 6
    cut 0 2 line 6
    cut 0 0 line 6
    discard line 44 double of line 6
    discard line 44 double of line 6
    discard line 44 double of line 6
    discard line 44 double of line 6
    discard line 44 double of line 6
    discard line 44 double of line 6
    discard line 44 double of line 6
    discard line 44 double of line 6
    discard line 44 double of line 6
    discard line 44 double of line 6
    discard line 44 double of line 6
    discard line 44 double of line 6
    """
  expect result_of("", lines_of(words))
    == planned(plan, "31 segments cut, 12 discarded, 2 closed paths, 0 open paths")
}

test "a letter L reads properly in the SVG" with scenarios {
  words = """
    0 SECTION 2 ENTITIES
    0 LWPOLYLINE 90 6 70 1 10 0 20 0 10 20 20 0 10 20 20 5 10 5 20 5 10 5 20 30 10 0 20 30
    0 ENDSEC 0 EOF
    """
  plan = """
    <svg xmlns="http://www.w3.org/2000/svg" width="22mm" height="32mm"
      viewBox="-1 -31 22 32" fill="none" stroke="black" stroke-width="0.2">
    <path d="M0 0 L20 0 L20 -5 L5 -5 L5 -30 L0 -30 L0 0 Z"/>
    </svg>
    path 1 closed
    move 0 0
    cut 20 0 line 6
    cut 20 5 line 6
    cut 5 5 line 6
    cut 5 30 line 6
    cut 0 30 line 6
    cut 0 0 line 6
    """
  expect result_of("--svg /dev/stdout", lines_of(words))
    == planned(plan, "6 segments cut, 0 discarded, 1 closed path, 0 open paths")
}

test "nested blocks are placed, and --units overrides the header" with scenarios {
  words = """
    0 SECTION 2 HEADER 9 $INSUNITS 70 1 0 ENDSEC
    0 SECTION 2 TABLES 0 TABLE 2 LAYER 0 LAYER 2 Old 70 1 62 7 0 ENDTAB 0 ENDSEC
    0 SECTION 2 BLOCKS
    0 BLOCK 2 FLAG 70 0 10 1 20 1
    0 LWPOLYLINE 90 3 70 1 10 1 20 1 10 3 20 1 10 1 20 2
    0 TEXT 10 1 20 1 40 1 1 A 0 ENDBLK
    0 BLOCK 2 PAIR 70 0 10 0 20 0
    0 INSERT 2 FLAG 10 1 20 0
    0 INSERT 2 FLAG 10 -1 20 0 41 -1 0 ENDBLK
    0 BLOCK 2 SPARE 70 0 10 0 20 0
    0 POINT 10 0 20 0 0 ENDBLK 0 ENDSEC
    0 SECTION 2 ENTITIES
    0 INSERT 2 PAIR 10 10 20 10
    0 INSERT 2 FLAG 10 4 20 2 41 2 42 2 50 90
    0 INSERT 8 Old 2 FLAG 10 30 20 30
    0 INSERT 2 LOGO 10 0 20 0 0 ENDSEC 0 EOF
    """
  plan = """
    path 1 closed
    move 20 20
    cut 40 20 line 138
    cut 40 60 line 138
    cut 20 20 line 138
    path 2 closed
    move 70 100
    cut 90 110 line 130
    cut 90 100 line 130
    cut 70 100 line 130
    path 3 closed
    move 110 100
    cut 130 100 line 130
    cut 110 110 line 130
    cut 110 100 line 130
    skip line 64 TEXT unsupported
    skip line 152 INSERT hidden
    skip line 162 INSERT unsupported
    """
  expect result_of("--units cm", lines_of(words))
    == planned(plan, "9 segments cut, 0 discarded, 3 closed paths, 0 open paths, 3 skipped")
}

test "two blocks that insert each other are refused" with scenarios {
  words = """
    0 SECTION 2 BLOCKS
    0 BLOCK 2 A 70 0 10 0 20 0
    0 LINE 10 0 20 0 11 10 21 0
    0 INSERT 2 B 10 1 20 1 0 ENDBLK
    0 BLOCK 2 B 70 0 10 0 20 0
    0 INSERT 2 A 10 1 20 1 0 ENDBLK 0 ENDSEC
    0 SECTION 2 ENTITIES
    0 INSERT 2 A 10 0 20 0 0 ENDSEC 0 EOF
    """
  expect result_of("", lines_of(words)) == refused(1, "line 46: a block inserts itself")
}

test "invisible entities are skipped, in a block or not" with scenarios {
  words = """
    0 SECTION 2 BLOCKS
    0 BLOCK 2 ARROW 70 0 10 0 20 0
    0 LWPOLYLINE 60 0 90 3 70 1 10 0 20 0 10 20 20 5 10 0 20 10
    0 LWPOLYLINE 60 1 90 3 70 1 10 20 20 0 10 0 20 5 10 20 20 10
    0 ENDBLK 0 ENDSEC
    0 SECTION 2 ENTITIES
    0 INSERT 2 ARROW 10 0 20 0
    0 INSERT 60 1 2 ARROW 10 50 20 0
    0 TEXT 60 1 10 0 20 0 1 old
    0 ENDSEC 0 EOF
    """
  plan = """
    path 1 closed
    move 0 0
    cut 20 5 line 64
    cut 0 10 line 64
    cut 0 0 line 64
    skip line 36 LWPOLYLINE hidden
    skip line 72 INSERT hidden
    skip line 82 TEXT hidden
    """
  expect result_of("", lines_of(words))
    == planned(plan, "3 segments cut, 0 discarded, 1 closed path, 0 open paths, 3 skipped")
}

test "a very short arc through 0° is a speck" with scenarios {
  text = file_of(
    "0 ARC 10 0 20 0 40 500 50 359.998 51 0.002 "
      + "0 ELLIPSE 10 0 20 100 11 500 21 0 40 0.5 41 6.28315 42 0.00005"
  )

  plan = "discard line 6 speck\ndiscard line 18 speck"
  expect result_of("", text)
    == planned(plan, "0 segments cut, 2 discarded, 0 closed paths, 0 open paths")
}

test "a nearly straight arc through 0° is one cut, and 360 to 0 is a whole turn" with scenarios {
  words = """
    0 ARC 10 -100000 20 0 40 100000 50 359.998 51 0.002
    0 LINE 10 -0.000061 20 3.490659 11 -20 21 0
    0 LINE 10 -20 20 0 11 -0.000061 21 -3.490659
    0 ARC 10 30 20 0 40 0.5 50 360 51 0
    """
  plan = """
    path 1 closed
    move -20 0
    cut -0.000061 -3.490659 line 28
    cut -0.000061 3.490659 line 6
    cut -20 0 line 18
    path 2 closed
    move 29.5 0
    cut 29.53806 -0.191342 line 38
    cut 29.646447 -0.353553 line 38
    cut 29.808658 -0.46194 line 38
    cut 30 -0.5 line 38
    cut 30.191342 -0.46194 line 38
    cut 30.353553 -0.353553 line 38
    cut 30.46194 -0.191342 line 38
    cut 30.5 0 line 38
    cut 30.46194 0.191342 line 38
    cut 30.353553 0.353553 line 38
    cut 30.191342 0.46194 line 38
    cut 30 0.5 line 38
    cut 29.808658 0.46194 line 38
    cut 29.646447 0.353553 line 38
    cut 29.53806 0.191342 line 38
    cut 29.5 0 line 38
    """
  expect result_of("", file_of(words))
    == planned(plan, "19 segments cut, 0 discarded, 2 closed paths, 0 open paths")
}

test "a circle is cut once, though rounding has moved its mirror image" with scenarios {
  text = file_of("0 CIRCLE 10 0 20 0 40 1 0 CIRCLE 10 -0.000001 20 0 40 1 230 -1")
  path = """
    path 1 closed
    move -0.990686 -0.136167
    cut -0.917211 -0.398401 line 6
    cut -0.775711 -0.631088 line 6
    cut -0.57668 -0.81697 line 6
    cut -0.33488 -0.942261 line 6
    cut -0.068242 -0.997669 line 6
    cut 0.203456 -0.979084 line 6
    cut 0.460065 -0.887885 line 6
    cut 0.682553 -0.730836 line 6
    cut 0.854419 -0.519584 line 6
    cut 0.962917 -0.269797 line 6
    cut 1 0 line 6
    cut 0.962917 0.269797 line 6
    cut 0.854419 0.519584 line 6
    cut 0.682553 0.730836 line 6
    cut 0.460065 0.887885 line 6
    cut 0.203456 0.979084 line 6
    cut -0.068242 0.997669 line 6
    cut -0.33488 0.942261 line 6
    cut -0.57668 0.81697 line 6
    cut -0.775711 0.631088 line 6
    cut -0.917211 0.398401 line 6
    cut -0.990686 0.136167 line 6
    cut -0.990686 -0.136167 line 6
    """
  plan = path + "\ndiscard line 14 double of line 6".repeat(23)
  summary = "23 segments cut, 23 discarded, 1 closed path, 0 open paths"
  expect result_of("", text) == planned(plan, summary)
}

test "three circles that touch at one point are cut from the inside out" with scenarios {
  text =
    file_of(["20", "19.5", "19"].map(radius => "0 CIRCLE 10 -{radius} 20 0 40 {radius}").join(" "))
  result = result_of(each("", "--nearest"), text)
  var lines = result.stdout.lines().filter_map(line => line.cut_text(" line ").1)
  lines.dedup()
  expect lines == ["22", "14", "6"]
  expect result.stdout.lines().filter(line => line.starts_with("move"))
    == ["move -37.990036 -0.615256", "move -38.990183 -0.618695", "move -40 0"]
  expect result.stderr == "296 segments cut, 0 discarded, 3 closed paths, 0 open paths\n"
}

test "a spline of degree 1 is cut at its corners, and a reversed polyline once" with scenarios {
  words = """
    0 SPLINE 70 1 71 1 40 0 40 0 40 1 40 2 40 2 10 0 20 0 10 20 20 0 10 10 20 15
    0 LWPOLYLINE 10 30 20 0 10 50 20 30 10 70 20 0
    0 LWPOLYLINE 10 70 20 0 10 50.000001 20 30 10 30 20 0
    """
  plan = """
    path 1 closed
    move 0 0
    cut 20 0 line 6
    cut 10 15 line 6
    cut 0 0 line 6
    path 2 open
    move 30 0
    cut 50 30 line 34
    cut 70 0 line 34
    open 30 0 path 2 line 34 gap 40 to 70 0
    open 70 0 path 2 line 34 gap 40 to 30 0
    discard line 48 double of line 34
    discard line 48 double of line 34
    """
  expect_plan("", file_of(words), plan)
}

test "an arc from 359.99999° to 0.00001° is a whole turn" with scenarios {
  plan = """
    path 1 closed
    move -0.5 0
    cut -0.46194 -0.191342 line 6
    cut -0.353553 -0.353553 line 6
    cut -0.191342 -0.46194 line 6
    cut 0 -0.5 line 6
    cut 0.191342 -0.46194 line 6
    cut 0.353553 -0.353553 line 6
    cut 0.46194 -0.191342 line 6
    cut 0.5 0 line 6
    cut 0.46194 0.191342 line 6
    cut 0.353553 0.353553 line 6
    cut 0.191342 0.46194 line 6
    cut 0 0.5 line 6
    cut -0.191342 0.46194 line 6
    cut -0.353553 0.353553 line 6
    cut -0.46194 0.191342 line 6
    cut -0.5 0 line 6
    """
  expect_plan("", file_of("0 ARC 10 0 20 0 40 0.5 50 359.99999 51 0.00001"), plan)
}
