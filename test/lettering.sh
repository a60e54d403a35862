#!/bin/sh
# Runs four million scraps of lettering through the built program, $PROGRAM: from a file, from a
# pipe, and on one core. All three have to give the same plan.
set -eu

# 160 lines of 24 letters O, with rings of 640 and 400 scraps. They're scattered through the file,
# jittered, and half of them reversed. Every 20th is doubled, and 100 letters have a scrap missing.
awk 'function jitter() { return (rand() - 0.5) * 0.01 }
  function end(step) {
    angle = step * 6.283185307179586 / steps
    return sprintf("%.4f %.4f", x + radius * cos(angle) + jitter(), y + radius * sin(angle) + jitter())
  }
  BEGIN {
    for (n = 0; n < 3993600; n++) {
      scrap = n * 2468159 % 3993600
      letter = int(scrap / 1040); step = scrap % 1040
      if (letter < 100 && step == 0) continue
      x = letter % 24 * 80; y = int(letter / 24) * 120
      steps = step < 640 ? 640 : 400; radius = steps / 20
      flip = rand() < 0.5
      print end(step + flip), end(step + 1 - flip)
      if (step % 20 == 7) print end(step), end(step + 1)
    }
  }' > letters

timeout 60 "$PROGRAM" letters > plan 2> err
cat err
grep -qx '3,993,500 segments cut, 199,680 discarded, 7,580 closed paths, 100 open paths' err
[ "$(grep -c '^cut ' plan)" = 3993500 ]
[ "$(grep -c '^open .* gap 0\.3' plan)" = 200 ]

cat letters | timeout 60 "$PROGRAM" 2> err | cmp - plan
STET_CORES=1 timeout 60 "$PROGRAM" < letters 2> err | cmp - plan
