#!/bin/sh
# Runs README.md's example through the built program, $PROGRAM, with real files and pipes.
set -eu

cat > letter.txt <<'END'
# A letter A with a gap in its outline
0 0 30 0
15 40 30 0
15 40 0.3 0.4
10 10 20 10
20.01 10 15 25
15 25 10 10
30 0 0 0
END

cat > expected <<'END'
path 1 closed
move 10 10
cut 20 10 line 5
bridge 20.01 10
cut 15 25 line 6
cut 10 10 line 7
path 2 open
move 0 0
cut 30 0 line 2
cut 15 40 line 3
cut 0.3 0.4 line 4
open 0 0 path 2 line 2 gap 0.5 to 0.3 0.4
open 0.3 0.4 path 2 line 4 gap 0.5 to 0 0
discard line 8 double of line 2
END

"$PROGRAM" letter.txt --svg letter.svg > out 2> err
diff expected out
grep -qx '6 segments cut, 1 discarded, 1 closed path, 1 open path' err
grep -qF '<path stroke="red" d="M0 0 L30 0 L15 40 L0.3 0.4"/>' letter.svg

cat letter.txt | "$PROGRAM" --tolerance 0.5 > out 2> err
grep -qx '6 segments cut, 1 discarded, 2 closed paths, 0 open paths' err

code=0
"$PROGRAM" letter.txt > /dev/full 2> err || code=$?
echo "a full disk gave exit code $code: $(cat err)"
[ "$code" = 3 ]

# The artwork is often the only copy, so the SVG never takes its place, however each is named.
cp letter.txt art.txt
ln art.txt hard-link
ln -s art.txt soft-link
failures=0
for output in art.txt ./art.txt hard-link soft-link; do
  for input in art.txt hard-link soft-link '< art.txt' '- < soft-link' '/dev/stdin < art.txt'; do
    code=0
    eval '"$PROGRAM" --svg "$output"' "$input" > out 2> err || code=$?
    if [ "$code" != 2 ] || ! cmp -s letter.txt "$output"; then
      echo "--svg $output $input wasn't refused"
      failures=$((failures + 1))
      cp letter.txt art.txt
      ln -f art.txt hard-link
    fi
  done
done
[ "$failures" = 0 ]

# Any other file may be replaced, even one that standard input is redirected from but isn't read.
"$PROGRAM" --svg letter.svg < art.txt > out 2> err
"$PROGRAM" art.txt --svg letter.svg < letter.svg > out 2> err
diff expected out

# Nor does it take the plan's place. That's refused before anything is written.
ln out hard-out
ln -s out soft-out
for output in out ./out "$PWD/out" hard-out soft-out /dev/fd/3; do
  for redirect in '>' '>>' '1<>'; do
    echo earlier > out
    ln -f out hard-out
    if [ "$redirect" = '>' ]; then left=''; else left=earlier; fi
    code=0
    eval '"$PROGRAM" art.txt --svg "$output"' "$redirect" out '3>> out' 2> err || code=$?
    if [ "$code" != 2 ] || ! grep -q -e --svg err || [ "$(cat out)" != "$left" ]; then
      echo "--svg $output $redirect out wasn't refused"
      failures=$((failures + 1))
    fi
  done
done
[ "$failures" = 0 ]

# Standard output itself gets the SVG and then the whole plan, whether it's a file or a pipe.
cat letter.svg expected > both
for output in /dev/stdout /dev/fd/1 /proc/self/fd/1; do
  "$PROGRAM" art.txt --svg "$output" > out 2> err
  cmp both out
  "$PROGRAM" art.txt --svg "$output" 2> err | cmp both -
done
"$PROGRAM" art.txt --svg /dev/null > /dev/null 2> err
