#!/bin/sh
# Runs a million scraps with many junctions through the built program, $PROGRAM. The time limit is
# far above what it needs, and far below what comparing every pair of shapes would.
set -eu
. "$(dirname "$0")/helpers.sh"

# A weeding grid whose lines run on past its outline, with a decal that nearly fills each box.
awk 'function jitter() { return (rand() - 0.5) * 0.02 }
  function side(x1, y1, x2, y2) {
    printf "%.3f %.3f %.3f %.3f\n", x1 + jitter(), y1 + jitter(), x2 + jitter(), y2 + jitter()
  }
  BEGIN {
    for (x = 0; x <= 4080; x += 10) for (y = -10; y <= 4080; y += 10) {
      side(x, y, x, y + 10); side(y, x, y + 10, x)
      if (x == 4080 || y < 0 || y == 4080) continue
      side(x + 1, y + 1, x + 9, y + 1); side(x + 9, y + 1, x + 9, y + 9)
      side(x + 9, y + 9, x + 1, y + 9); side(x + 1, y + 9, x + 1, y + 1)
    }
  }' > grid
expect_summary '1,001,236 segments cut, 0 discarded, 166,464 closed paths, 818 open paths' grid
[ "$(awk '$1 == "path" { print $3 }' plan | uniq | xargs)" = 'closed open' ]
expect_summary '1,001,236 segments cut, 0 discarded, 166,464 closed paths, 818 open paths' grid --nearest
[ "$(awk '$1 == "path" { print $3 }' plan | uniq | xargs)" = 'closed open' ]

# 90,000 outlines, each with a hole that has to be cut by itself.
awk 'BEGIN {
  split("0 100 100 0 0 20 0 0 20 60 60 20 60 80", x); split("0 0 100 100 60 50 40 0 50 30 70 50 70 80", y)
  for (n = 0; n < 90000; n++) for (k = 1; k < 14; k++) {
    left = n % 300 * 110; top = int(n / 300) * 110
    if (k != 8 && k != 12) print left + x[k], top + y[k], left + x[k + 1], top + y[k + 1]
  }
}' > notches
expect_summary '990,000 segments cut, 0 discarded, 180,000 closed paths, 90,000 open paths' notches

# 80,000 frames, one inside the next, whose sides run on past their corners.
awk 'BEGIN {
  for (n = 3; n <= 240000; n += 3) for (at = -n; at <= n; at += 2 * n) {
    print -n - 1, at, -n, at; print -n, at, n, at; print n, at, n + 1, at
    print at, -n - 1, at, -n; print at, -n, at, n; print at, n, at, n + 1
  }
}' > frames
expect_summary '960,000 segments cut, 0 discarded, 0 closed paths, 320,000 open paths' frames
awk '$1 == "cut" { frame = int(($5 - 1) / 12); if (frame < last) exit 1; last = frame }' plan

# 10,000 closed paths that wait past a C of 200,000 scraps, in whose pocket they stand.
awk 'function square(x, y, side) {
    print x, y, x + side, y; print x + side, y, x + side, y + side
    print x + side, y + side, x, y + side; print x, y + side, x, y
  }
  function corner(n) {
    n %= 200000; radius = n < 100000 ? 5000 : 4950
    angle = 0.3 + 0.000056 * (n < 100000 ? n : 199999 - n)
    return sprintf("%.4f %.4f", radius * cos(angle), radius * sin(angle))
  }
  BEGIN {
    for (k = 0; k < 200000; k++) print corner(k), corner(k + 1)
    for (k = 0; k < 10000; k++) {
      left = k % 100 * 40 - 2000; top = int(k / 100) * 40 - 2000
      square(left, top, 12); square(left + 4, top + 4, 4); print left + 8, top + 4, 20000, top + k % 100 / 10
    }
  }' > pocket
expect_summary '290,000 segments cut, 0 discarded, 10,001 closed paths, 10,000 open paths' pocket

# 3,000 nests of three circles that touch. Each passes through the point where they do.
printf '%s\n' 0 SECTION 2 BLOCKS 0 BLOCK 2 O 0 CIRCLE 10 -1 20 0 40 1 0 ENDBLK 0 ENDSEC 0 SECTION 2 ENTITIES > circles
for radius in 19 19.5 20; do
  printf '%s\n' 0 INSERT 2 O 41 $radius 42 $radius 70 60 71 50 44 50 45 50 >> circles
done
printf '%s\n' 0 ENDSEC 0 EOF >> circles
expect_summary '888,000 segments cut, 0 discarded, 9,000 closed paths, 0 open paths' circles
awk '$1 == "cut" && $2 % 50 == 0 && $3 % 50 == 0 { if ($5 < last[$2, $3]) exit 1; last[$2, $3] = $5 }' plan
