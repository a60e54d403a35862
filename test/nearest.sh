#!/bin/sh
# Runs jobs of 100,000 paths through the built program, $PROGRAM, with --nearest. The time limit is
# far above what it needs, and far below what comparing every pair of paths would.
set -eu

# Each path on a line of its own, without its number, in sorted order.
paths_in() {
  awk '$1 == "path" { printf "\n%s", $3 } $1 ~ /^(move|cut|bridge)$/ { printf " %s", $0 }' "$1" | sort
}

# Usage: plan AWK_STATEMENTS
# Draws a job, and checks that it has the same paths and summary with the option as without it.
plan() {
  awk 'function side(x1, y1, x2, y2) { printf "%.3f %.3f %.3f %.3f\n", x1, y1, x2, y2 }
    function square(x, y, size, gap) {
      side(x, y, x + size, y); side(x + size, y, x + size, y + size)
      side(x + size, y + size, x, y + size); side(x, y + size, x, y + gap)
    }
    BEGIN { '"$1"' }' > job
  "$PROGRAM" job > usual 2> usual_summary
  timeout 30 "$PROGRAM" job --nearest > plan 2> summary
  cmp summary usual_summary
  paths_in usual > usual_paths
  paths_in plan | cmp - usual_paths
}

# Decals in rows. Every move is to a neighbor.
plan 'for (n = 0; n < 100000; n++) square(n % 400 * 10, int(n / 400) * 11, 5, 0)'
awk '$1 == "move" { if (($2 - x) ^ 2 + ($3 - y) ^ 2 > 121) exit 1; x = $2; y = $3 }' plan

# Letters, each of which follows its counter.
plan 'for (n = 0; n < 50000; n++) {
  square(n % 200 * 10, int(n / 200) * 10, 8, 0); square(n % 200 * 10 + 3, int(n / 200) * 10 + 3, 2, 0)
}'
awk '$1 == "cut" { path = int(($5 - 1) / 4); done[path] = 1; if (path % 2 == 0 && !done[path + 1]) exit 1 }' plan

# One square inside the next, with the knife coming from outside.
plan 'for (n = 1; n <= 100000; n++) square(200000 - n, -n, 2 * n, 0)'
awk '$1 == "cut" { path = int(($5 - 1) / 4); if (path < last) exit 1; last = path }' plan

# 50,000 outlines with gaps, all around the same 50,000 decals.
plan 'for (n = 0; n < 50000; n++) {
  square(n % 200 * 10, int(n / 200) * 10, 5, 0); square(-n - 1, -n - 1, 2 * n + 2600, 0.5)
}'
[ "$(awk '$1 == "path" { print $3 }' plan | uniq | xargs)" = 'closed open' ]

# Squares that overlap, each with dozens of others.
plan 'for (n = 0; n < 100000; n++) square(5000 * rand(), 5000 * rand(), 1 + 99 * rand(), 0)'

# Loose strokes, which leave the knife far from where they start.
plan 'for (n = 0; n < 100000; n++) side(5000 * rand(), 5000 * rand(), 5000 * rand(), 5000 * rand())'

# Letters with a slit, each of which follows its slit.
plan 'for (n = 0; n < 50000; n++) {
  x = n % 200 * 10; y = int(n / 200) * 10; square(x, y, 8, n % 2 / 2); side(x + 3, y + 3, x + 5, y + 6)
}'
awk '$1 == "cut" { letter = int(($5 - 1) / 5); if ($5 % 5 == 0) done[letter] = 1; else if (!done[letter]) exit 1 }' plan

# A grid with a slit in each box. Only lines that close no box may come before the last slit.
plan 'for (x = 0; x <= 3160; x += 10) for (y = -10; y <= 3160; y += 10) {
  side(x, y, x, y + 10); side(y, x, y + 10, x)
  if (x < 3160 && y >= 0 && y < 3160) side(x + 2, y + 2, x + 6, y + 5)
}'
awk '$1 == "move" { x = $2; y = $3; if (x == -10) rows++; else if (y == -10) columns++; else if (rows > 1 && columns > 1) exit 1 }' plan
