#!/bin/sh
# Runs a million scraps through the built program, $PROGRAM. The time limit is far above what it
# needs, and far below what comparing every pair would.
set -eu
. "$(dirname "$0")/helpers.sh"

# 2,500 letters O, each two rings of 200 scraps. They're scattered through the file, jittered, and
# half of them reversed. Every 20th is doubled.
awk 'function jitter() { return (rand() - 0.5) * 0.02 }
  function end(step) {
    angle = step * 6.283185307179586 / 200
    return sprintf("%.4f %.4f", x + radius * cos(angle) + jitter(), y + radius * sin(angle) + jitter())
  }
  BEGIN {
    for (n = 0; n < 1000000; n++) {
      scrap = n * 618031 % 1000000
      letter = int(scrap / 400)
      x = int(letter / 10) * 100; y = letter % 10 * 100; radius = scrap % 400 < 200 ? 40 : 25
      flip = rand() < 0.5
      print end(scrap % 200 + flip), end(scrap % 200 + 1 - flip)
      if (n % 20 == 0) print end(scrap % 200), end(scrap % 200 + 1)
    }
  }' > letters

whole='1,000,000 segments cut, 50,000 discarded, 5,000 closed paths, 0 open paths'
expect_summary "$whole" letters --svg letters.svg
[ "$(grep -c ' Z"/>$' letters.svg)" = 5000 ]

# Checks the three rules of SPEC.md against the text that was printed.
awk 'function fail(why) { print why ": " $0; failed = 1; exit 1 }
  NR == FNR { ends[FNR] = ($1 + 0) " " ($2 + 0) " " ($3 + 0) " " ($4 + 0); next }
  $1 == "move" {
    letter = int(($2 + 50) / 100) " " int(($3 + 50) / 100)
    is_outer = ($2 + 50) % 100 < 20
    if (is_outer != rings[letter]++) fail("a letter is not cut inside first")
  }
  $1 == "bridge" && ($2 - x) ^ 2 + ($3 - y) ^ 2 > 0.05 ^ 2 { fail("a join is too wide") }
  $1 == "cut" {
    from = x " " y; to = ($2 + 0) " " ($3 + 0)
    if (ends[$5] != from " " to && ends[$5] != to " " from) fail("a cut is not its segment")
  }
  $1 == "cut" || $1 == "discard" { if (used[$1 == "cut" ? $5 : $3]++) fail("used twice"); total++ }
  $1 == "move" || $1 == "bridge" || $1 == "cut" { x = $2 + 0; y = $3 + 0 }
  END { if (!failed && total != 1050000) fail("some segments are missing") }
' CONVFMT=%.4f letters plan

# With this tolerance, every scrap is within reach of tens of thousands of others.
expect_summary "$whole" letters --tolerance 1000

awk 'BEGIN { for (n = 0; n < 1000000; n++) print "0 0 5", 5 + n % 2 }' > copies
expect_summary '2 segments cut, 999,998 discarded, 0 closed paths, 1 open path' copies

awk 'BEGIN { for (n = 0; n < 1000000; n++) print int(n / 1000) * 3, n % 1000, int(n / 1000) * 3 + 1, n % 1000 }' > dashes
expect_summary '1,000,000 segments cut, 0 discarded, 0 closed paths, 1,000,000 open paths' dashes
[ "$(grep -c '^open .* gap 1 to ' plan)" = 2000000 ]

# 200,000 wedges, each with a sharp point whose sides pass for copies of each other.
awk 'BEGIN {
  split("0 0.2 20 20 0.2 0", x); split("0 0.02 2 -2 -0.02 0", y)
  for (n = 0; n < 1000000; n++) {
    scrap = n * 618031 % 1000000
    left = int(scrap / 2500) * 30; top = int(scrap / 5) % 500 * 10; side = scrap % 5 + 1
    printf "%.2f %.2f %.2f %.2f\n", left + x[side], top + y[side], left + x[side + 1], top + y[side + 1]
  }
}' > wedges
expect_summary '1,000,000 segments cut, 0 discarded, 200,000 closed paths, 0 open paths' wedges

# One point whose sides run together for half a million pieces, in an outline with a gap.
awk 'BEGIN {
  for (n = 0; n < 1000000; n++) {
    scrap = n * 618031 % 1000000
    step = int(scrap / 2); sign = scrap % 2 * 2 - 1
    printf "%.1f %.6f %.1f %.6f\n", step / 5, sign * int((step + 24) / 25) / 1e6,
      (step + 1) / 5, sign * int((step + 25) / 25) / 1e6
  }
  print "100000 0.02 100000 9"; print "100000 -0.02 100000 -9"
}' > needle
expect_summary '1,000,002 segments cut, 0 discarded, 0 closed paths, 1 open path' needle

# A long stroke that's drawn 40 times, each a little beside the last.
awk 'BEGIN {
  for (n = 0; n < 1000000; n++) {
    scrap = n * 618031 % 1000000
    print int(scrap / 40), scrap % 40 / 2000, int(scrap / 40) + 1, scrap % 40 / 2000
  }
}' > strands
expect_summary '25,000 segments cut, 975,000 discarded, 0 closed paths, 1 open path' strands

awk 'BEGIN { for (n = 0; n < 1000000; n++) print rand() / 100, rand() / 100, 5 + rand() / 100, 5 }' > pile
expect_summary '1 segment cut, 999,999 discarded, 0 closed paths, 1 open path' pile

# The audit has to compare these specks with each other, and with the ends of the long strokes, which
# all leave their tiles.
awk 'BEGIN {
  for (n = 0; n < 1000000; n++) {
    x = int(n / 4000) * 300; y = n % 4000 / 10
    printf "%d %.1f %.2f %.1f\n", x, y, x + (n % 2 ? 200 : 0.04), y
  }
}' > specks
expect_summary '500,000 segments cut, 500,000 discarded, 0 closed paths, 500,000 open paths' specks

# A comb with teeth of many heights, drawn twice and split differently. Only their exact areas could
# tell the two apart, and those take time that grows with the square of the teeth.
awk 'function side(x, y) {
    print last_x, last_y, x, y
    print last_x, last_y, (last_x + x) / 2, (last_y + y) / 2
    print (last_x + x) / 2, (last_y + y) / 2, x, y
    last_x = x; last_y = y
  }
  BEGIN {
    OFMT = "%.4f"; last_x = last_y = 0
    for (n = 1; n <= 100000; n++) side(n, n % 2 * (10 + n * 7919 % 100000 / 1000))
    side(100000, -5); side(0, -5); side(0, 0)
  }' > comb
expect_summary '300,009 segments cut, 0 discarded, 2 closed paths, 0 open paths' comb
