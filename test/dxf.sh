#!/bin/sh
# Runs large DXF drawings through the built program, $PROGRAM. The time limit is far above what it
# needs.
set -eu
. "$(dirname "$0")/helpers.sh"

# A million LINEs: 1,000 jittered rings, scattered through the file. The list has each segment on
# the line of its LINE, so the two plans have to be the same.
awk 'function jitter() { return (rand() - 0.5) * 0.01 }
  function along(step) { return sprintf("%.7f", ring % 40 * 90 + 40 * cos(step * turn) + jitter()) }
  function up(step) { return sprintf("%.7f", int(ring / 40) * 90 + 40 * sin(step * turn) + jitter()) }
  BEGIN {
    turn = 6.283185307179586 / 1000
    printf "  0\r\nSECTION\r\n  2\r\nENTITIES\r\n"
    printf "\n\n\n\n" > "list"
    for (n = 0; n < 1000000; n++) {
      scrap = n * 618033 % 1000000; ring = int(scrap / 1000); step = scrap % 1000
      x1 = along(step); y1 = up(step); x2 = along(step + 1); y2 = up(step + 1)
      printf "  0\r\nLINE\r\n  8\r\nCut\r\n 10\r\n%s\r\n 20\r\n%s\r\n 11\r\n%s\r\n 21\r\n%s\r\n", x1, y1, x2, y2
      printf "\n%s %s %s %s\n\n\n\n\n\n\n\n\n\n\n", x1, y1, x2, y2 > "list"
    }
    printf "  0\r\nENDSEC\r\n  0\r\nEOF\r\n"
  }' > lines.dxf
expect_summary '1,000,000 segments cut, 0 discarded, 1,000 closed paths, 0 open paths' lines.dxf
"$PROGRAM" list 2> err | cmp - plan
cat lines.dxf | timeout 60 "$PROGRAM" 2> err | cmp - plan

# The most pieces that a drawing may have: 100,000 circles of 200. One more is refused.
circles() {
  printf '%s\n' 0 SECTION 2 BLOCKS 0 BLOCK 2 O 0 CIRCLE 10 0 20 0 40 81 0 ENDBLK 0 ENDSEC \
    0 SECTION 2 ENTITIES 0 INSERT 2 O 70 400 71 250 44 170 45 170 "$@" 0 ENDSEC 0 EOF
}
circles > most.dxf
timeout 60 "$PROGRAM" most.dxf > /dev/null 2> err
grep -qx '20,000,000 segments cut, 0 discarded, 100,000 closed paths, 0 open paths' err
circles 0 LINE 10 0 20 0 11 1 21 1 > more.dxf
expect_result 1 'cutjoin: line 38: the drawing has more than 20 million pieces' more.dxf
[ ! -s plan ]

# 100,000 copies of a LINE that's 200,000 blocks deep.
awk 'BEGIN {
  print "0\nSECTION\n2\nBLOCKS\n0\nBLOCK\n2\n0\n0\nLINE\n10\n0\n20\n0\n11\n1\n21\n1"
  for (n = 1; n <= 200000; n++) print "0\nENDBLK\n0\nBLOCK\n2\n" n "\n0\nINSERT\n2\n" n - 1
  print "0\nENDBLK\n0\nENDSEC\n0\nSECTION\n2\nENTITIES"
  print "0\nINSERT\n2\n200000\n70\n100000\n44\n5\n0\nENDSEC\n0\nEOF"
}' > deep.dxf
expect_summary '100,000 segments cut, 0 discarded, 0 closed paths, 100,000 open paths' deep.dxf
