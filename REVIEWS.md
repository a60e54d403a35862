# Reviews

## 2027-01-07, of 66a3f29

### What was tried
- About 9,700 generated drawings of boxes, frames and strokes with junctions, some turned or jittered, in both orders. Where there were few enough rings, every ring was compared with every other. `--nearest` always gave the same paths, and never spoiled an order of closed shapes that was right without it.
- About 43,000 generated DXFs: circles that touch, curves drawn twice, and tangles at three tolerances. Then 36,000 nests of touching CIRCLEs. Nothing panicked.
- About 25 large jobs of up to 100,000 paths or a little more, timed in both orders.
- Invisible entities, hidden layers, text that looks like DXF's own words, a file cut short, points 1 km out, a plan as input, a full disk, and `--svg` onto the artwork or the plan.

### Bugs
**1. A circle is finished before one that lies inside it.** These three touch at 0 0, and have radii of 20, 19.5 and 19 mm:
```sh
printf '%s\n' 0 SECTION 2 ENTITIES \
  0 CIRCLE 10 -20 20 0 40 20  0 CIRCLE 10 -19.5 20 0 40 19.5  0 CIRCLE 10 -19 20 0 40 19 \
  0 ENDSEC 0 EOF | tmp/main | awk '/^cut/ { print $5 }' | uniq
```
- **Right:** lines 22, 14, 6, from the inside out, by SPEC.md's last rule. README.md's limits don't excuse it. No two pieces cross, nothing is discarded, and even if they count as a mesh, its outline has to be finished last.
- **Seen:** 22, 6, 14, as three closed paths, with exit code 0 and no warning. The whole middle circle is cut after the outer one has freed the vinyl.
- It's the same with `--nearest`, and with the pieces as a plain list. Radii of 50, 48, 47 and 46 go 46, 48, 50, 47. Of the 1,820 such nests of four whole radii from 35 to 50 mm, 117 were out of order. None was with just two circles.

**2. A circle that's drawn again from another start is cut twice, if the file's rounding moves it at all.** This drawing is in inches, to six places. It has a circle, and the same circle in a block that's turned by 45°:
```sh
printf '%s\n' 0 SECTION 2 HEADER 9 '$INSUNITS' 70 1 0 ENDSEC \
  0 SECTION 2 BLOCKS 0 BLOCK 2 A 0 CIRCLE 10 10 20 0 40 5 0 ENDBLK 0 ENDSEC \
  0 SECTION 2 ENTITIES 0 CIRCLE 10 7.071068 20 7.071068 40 5 0 INSERT 2 A 50 45 \
  0 ENDSEC 0 EOF | tmp/main > /dev/null
```
- **Right:** 251 segments cut, 251 discarded and one closed path. The centers are 0.000007 mm apart. NOTES.md's rule 11 cuts the same curve once, and its rules for DXF allow 0.0001 mm, also for "a whole circle or ellipse that's drawn again from another start".
- **Seen:** `502 segments cut, 0 discarded, 2 closed paths`. The knife goes round twice, which can cut through the backing. The same numbers in millimeters are cut once.
- `CIRCLE 10 0 20 0 40 10` and its mirror image, `CIRCLE 10 -0.000001 20 0 40 10 230 -1`, are both cut too. So were about two thirds of the circles that were drawn again as a turned ELLIPSE, in millimeters to four places.

**3. `--nearest` takes quadratic time when one outline winds around a long row of holes.** This is 40 fringed strips, each 10 m long with a hole in each of its 2,500 teeth:
```sh
python3 -c "
for y in range(0,800,20):
  P=[p for x in range(0,10000,4) for p in [(x,y),(x,y+10),(x+3,y+10),(x+3,y)]]+[(9999,y-5),(0,y-5)]
  for R in [P]+[[(x,y+5),(x+1,y+5),(x+1,y+6),(x,y+6)] for x in range(1,10000,4)]:
    for a,b in zip(R,R[1:]+R[:1]): print(*a,*b)" > strips.txt
time tmp/main strips.txt --nearest > /dev/null
```
- **Right:** the ticket allows "a few seconds at most" on 100,000 paths. README.md's one limit is for shapes in another's reach that aren't inside it, and these holes are inside.
- **Seen:** 7 to 11 s, against 0.2 s without the option. Twenty strips of 5,000 teeth took 18 s. One strip took 1.5 s with 5,000 teeth, 5 s with 10,000 and 24 s with 20,000, against 0.04 s. A chain of 50,000 diamonds with a hole in each was stopped after 40 s, against 1 s. Such rows are longer than most signs, so this matters least.

### Known gaps, for the owner to decide
README.md or NOTES.md allows each of these, but each could spoil a job. All exit with 0.
1. **A weeding frame of four plain lines is cut before the panel in it.** The lines cross without sharing ends, so they aren't a closed shape. Try `-5 0 105 0`, `-5 100 105 100`, `0 -5 0 105` and `100 -5 100 105` around a square from 2 2 to 98 98. The square comes last. That's a natural way to draw a frame in CAD.
2. **With `--nearest`, open paths are cut in vinyl that's already loose** (NOTES.md, question 2). A square from 0 0 to 100 100 is cut before the slit `40 50 60 50`, before the divider `50 0 50 100`, and before a counter with a 0.1 mm gap. Without the option, all three come first.
3. **A stroke that's split differently is cut twice.** A CIRCLE of radius 10, with the same circle as two half ARCs, gives two closed paths and no discard. Squares of 10 and 5 mm that share part of a side have that part cut twice.
4. **Within a mesh, a ring can be finished before one inside it.** That happened in about a tenth of the generated drawings with junctions. In the 2,900 that were also checked for it, the mesh's outline was always last. Whether each needed a changed join, as the limit says, wasn't checked. A shape around just part of a mesh is also finished before that part.
5. **Whatever follows a DXF's EOF vanishes unannounced.** `cat a.dxf b.dxf | tmp/main` cuts only the first, with no `skip` line.
6. **`cat art.txt | tmp/main --svg art.txt` replaces the artwork** with the SVG.

## 2027-01-07, a second review, of 0f8d1d5
The code is the same as in the review above, so its bugs are still open. They aren't repeated here.

### What was tried
- Real lettering from the DejaVu fonts, as SPLINEs and as scraps, from 10 to 300 mm: doubled, shifted, jittered and shuffled. Then 12,000 single outlines at tolerances up to 0.5 mm. It came out whole, except in a few tiny or crowded outlines, and where the misses were large for the scraps.
- 30,000 messy drawings of overlapping letters and frames, with scraps missing and numbers rounded coarsely, at tolerances from 0 to 3 mm. Nothing panicked.
- 30,000 letters in one or two frames that often touch them. 773 were out of order. In those that were looked at, two outlines ran along each other. One led to bug 3, and the rest weren't all checked against README.md's limits.
- About 70 large jobs, timed: sheets of labels that share sides, honeycombs, deep nests, traced bitmaps, and lettering in the wrong unit or at a wide tolerance.
- DXF angles around 0°, names that aren't ASCII, and polylines drawn twice. A pipe, CR LF and one core all gave the same plan, and `--svg` refused both kinds of link to the artwork.

### Bugs
The DXF examples use this:
```sh
dxf() { printf '%s\n' 0 SECTION 2 ENTITIES "$@" 0 ENDSEC 0 EOF; }
```

**1. A very short ARC that passes through 0° is cut as a whole circle.**
```sh
dxf 0 ARC 10 0 20 0 40 500 50 359.998 51 0.002 | tmp/main > /dev/null
```
- **Right:** a DXF arc goes counterclockwise from its start to its end, so this one spans 0.004°, or 0.035 mm, and is a speck. The program says so if the start is written as -0.002. NOTES.md's allowance for rounding is for an arc that's nearly a whole turn, and this is nearly none. Rule 10 has the pieces within 0.01 mm of what was drawn.
- **Seen:** `497 segments cut, 0 discarded, 1 closed path`, with exit code 0. The knife cuts a circle 1 m across that nobody drew.
- So does `50 359.995 51 0`, and an ELLIPSE with `41 6.28315 42 0.00005`. A nearly straight arc, 7 mm long with a radius of 100 m, becomes a circle 200 m across. With a radius of 900 m, the drawing is refused for a far point.

**2. An INSERT cuts the wrong block when the names are in Shift-JIS.** That's what older DXF versions use on Japanese Windows. Block イ is a line, block ツ is a circle, and ツ is inserted:
```sh
printf '%b\n' 0 SECTION 2 BLOCKS \
  0 BLOCK 2 '\x83\x43' 0 LINE 10 0 20 0 11 10 21 0 0 ENDBLK \
  0 BLOCK 2 '\x83\x63' 0 CIRCLE 10 0 20 0 40 50 0 ENDBLK 0 ENDSEC \
  0 SECTION 2 ENTITIES 0 INSERT 2 '\x83\x63' 0 ENDSEC 0 EOF | tmp/main > /dev/null
```
- **Right:** the circle, in 158 pieces, as it is after `iconv -f sjis -t utf8`. The names are different letters, and not two cases of one. NOTES.md says that only A to Z ignore case in such a name, and neither has any. The DXF ticket says that text that isn't UTF-8 doesn't matter.
- **Seen:** `1 segment cut`, which is the line, with no `skip` and exit code 0. It's the same with `$DWGCODEPAGE` set to `ANSI_932`. It takes two names that differ only in such a pair, as in lettering with a block for each character.

**3. A frame is finished before a box that stands on its bottom side.** The frame is 120 by 60 mm, and the box goes from 10 0 to 100 40:
```sh
printf '%s\n' '120 0 120 60' '10 40 10 0' '20 0 70 0' '0 60 0 0' '10 0 20.03 0' '100 0 100 40' \
  '100 40 10 40' '120 60 0 60' '70 0 100 0' '70 0 120 0' '0 0 20 0' '20.03 0 70 0' |
  tmp/main | awk '/^cut/ { print $5 }'
```
- **Right:** the box (lines 9, 6, 7, 2, 5, 12) before the frame (10, 1, 8, 4, 11, 3), by SPEC.md's last rule. README.md's limits don't excuse it. The two run together, but nothing crosses or is discarded, and the same path only has to start with its other loop.
- **Seen:** one closed path, with all of the frame and then all of the box, and exit code 0. The box is cut in loose vinyl. It's the same with `--nearest`.
- It depends on the order of the lines. It happened in 360 of about 7,500 shuffled drawings of this kind, and in none where the 0.03 mm miss was 0.

**4. A traced bitmap takes minutes.** These are the outlines of a field of 1 mm pixels, which touch at their corners:
```sh
python3 -c "
import random; random.seed(1); n=1000
B={(x,y) for x in range(n) for y in range(n) if random.random()<.5}
for x in range(n+1):
  for y in range(n+1):
    if ((x,y) in B)!=((x-1,y) in B): print(x,y,x,y+1)
    if ((x,y) in B)!=((x,y-1) in B): print(x,y,x+1,y)" > pixels.txt
time tmp/main pixels.txt > /dev/null
```
- **Right:** a few seconds. README.md gives 3 to 5 s for a million scraps that all end at junctions, and none of its slow cases is this one.
- **Seen:** 18 to 25 s for these million scraps, 1.2 s for a quarter of them (`n=500`), and 4 minutes for four million (`n=2000`). A smooth picture that was dithered by Floyd and Steinberg's method took 10 s for 840,000 scraps, and 42 s for 1.9 million.

**5. An open polyline that's drawn twice is cut twice, if rounding moves a corner.**
```sh
dxf 0 LWPOLYLINE 10 0 20 0 10 50 20 30 10 100 20 0 \
  0 LWPOLYLINE 10 0 20 0 10 50.000001 20 30 10 100 20 0 | tmp/main > /dev/null
```
- **Right:** 2 segments cut, 2 discarded and one open path, as it is with the same points as two SPLINEs of degree 1. NOTES.md's rule 11 cuts the same curve once, and a curve with the same ends as an earlier one may have its corners 0.0001 mm off. README.md does keep an exact, closed sliver, but that DXF rule is the exception to it.
- **Seen:** `4 segments cut, 0 discarded, 1 closed path`. The knife goes out and back along one line, and the two open ends aren't listed.

### Known gaps, for the owner to decide
README.md or NOTES.md allows each of these, but each could spoil a job. All exit with 0.
1. **A border that two shapes share is cut twice, if rounding moves a corner of it.** Try the closed polylines `0 0, 50 0, 60 25, 50 50, 0 50` and `50 0, 100 0, 100 50, 50 50, 60.000001 25`. Nothing is discarded.
2. **Rounded angles can turn a speck into a circle, or a whole ellipse into a speck.** An ARC so short that its two angles are written the same, such as `50 30 51 30`, is a whole turn. A whole ELLIPSE whose angles have three places, `41 0.785 42 7.069`, is only listed as a speck.
3. **A wide tolerance can open a letter that was exactly closed.** At `--tolerance 0.5`, a thin X that's 7 mm high has the corners of its waist joined straightest first. It comes out as a closed path and an open one, with bridges across its strokes.
4. **A letter that touches its frame can be cut after it,** once a scrap of either is dropped as a double of the other's. The one that lost the scrap is then an open path, and the two aren't always put in order.
