# Reviews

## 2027-01-07, of 66a3f29

### What was tried
- About 9,700 generated drawings of boxes, frames and strokes with junctions, some turned or jittered, in both orders. Where there were few enough rings, every ring was compared with every other. `--nearest` always gave the same paths, and never spoiled an order of closed shapes that was right without it.
- About 43,000 generated DXFs: circles that touch, curves drawn twice, and tangles at three tolerances. Then 36,000 nests of touching CIRCLEs. Nothing panicked.
- About 25 large jobs of up to 100,000 paths or a little more, timed in both orders.
- Invisible entities, hidden layers, text that looks like DXF's own words, a file cut short, points 1 km out, a plan as input, a full disk, and `--svg` onto the artwork or the plan.

### Bugs
**1. A circle is finished before one that lies inside it.** These three touch at 0 0, and have radii of 20, 19.5 and 19 mm:
```sh
printf '%s\n' 0 SECTION 2 ENTITIES \
  0 CIRCLE 10 -20 20 0 40 20  0 CIRCLE 10 -19.5 20 0 40 19.5  0 CIRCLE 10 -19 20 0 40 19 \
  0 ENDSEC 0 EOF | tmp/main | awk '/^cut/ { print $5 }' | uniq
```
- **Right:** lines 22, 14, 6, from the inside out, by SPEC.md's last rule. README.md's limits don't excuse it. No two pieces cross, nothing is discarded, and even if they count as a mesh, its outline has to be finished last.
- **Seen:** 22, 6, 14, as three closed paths, with exit code 0 and no warning. The whole middle circle is cut after the outer one has freed the vinyl.
- It's the same with `--nearest`, and with the pieces as a plain list. Radii of 50, 48, 47 and 46 go 46, 48, 50, 47. Of the 1,820 such nests of four whole radii from 35 to 50 mm, 117 were out of order. None was with just two circles.

**2. A circle that's drawn again from another start is cut twice, if the file's rounding moves it at all.** This drawing is in inches, to six places. It has a circle, and the same circle in a block that's turned by 45°:
```sh
printf '%s\n' 0 SECTION 2 HEADER 9 '$INSUNITS' 70 1 0 ENDSEC \
  0 SECTION 2 BLOCKS 0 BLOCK 2 A 0 CIRCLE 10 10 20 0 40 5 0 ENDBLK 0 ENDSEC \
  0 SECTION 2 ENTITIES 0 CIRCLE 10 7.071068 20 7.071068 40 5 0 INSERT 2 A 50 45 \
  0 ENDSEC 0 EOF | tmp/main > /dev/null
```
- **Right:** 251 segments cut, 251 discarded and one closed path. The centers are 0.000007 mm apart. NOTES.md's rule 11 cuts the same curve once, and its rules for DXF allow 0.0001 mm, also for "a whole circle or ellipse that's drawn again from another start".
- **Seen:** `502 segments cut, 0 discarded, 2 closed paths`. The knife goes round twice, which can cut through the backing. The same numbers in millimeters are cut once.
- `CIRCLE 10 0 20 0 40 10` and its mirror image, `CIRCLE 10 -0.000001 20 0 40 10 230 -1`, are both cut too. So were about two thirds of the circles that were drawn again as a turned ELLIPSE, in millimeters to four places.

**3. `--nearest` takes quadratic time when one outline winds around a long row of holes.** This is 40 fringed strips, each 10 m long with a hole in each of its 2,500 teeth:
```sh
python3 -c "
for y in range(0,800,20):
  P=[p for x in range(0,10000,4) for p in [(x,y),(x,y+10),(x+3,y+10),(x+3,y)]]+[(9999,y-5),(0,y-5)]
  for R in [P]+[[(x,y+5),(x+1,y+5),(x+1,y+6),(x,y+6)] for x in range(1,10000,4)]:
    for a,b in zip(R,R[1:]+R[:1]): print(*a,*b)" > strips.txt
time tmp/main strips.txt --nearest > /dev/null
```
- **Right:** the ticket allows "a few seconds at most" on 100,000 paths. README.md's one limit is for shapes in another's reach that aren't inside it, and these holes are inside.
- **Seen:** 7 to 11 s, against 0.2 s without the option. Twenty strips of 5,000 teeth took 18 s. One strip took 1.5 s with 5,000 teeth, 5 s with 10,000 and 24 s with 20,000, against 0.04 s. A chain of 50,000 diamonds with a hole in each was stopped after 40 s, against 1 s. Such rows are longer than most signs, so this matters least.

### Known gaps, for the owner to decide
README.md or NOTES.md allows each of these, but each could spoil a job. All exit with 0.
1. **A weeding frame of four plain lines is cut before the panel in it.** The lines cross without sharing ends, so they aren't a closed shape. Try `-5 0 105 0`, `-5 100 105 100`, `0 -5 0 105` and `100 -5 100 105` around a square from 2 2 to 98 98. The square comes last. That's a natural way to draw a frame in CAD.
2. **With `--nearest`, open paths are cut in vinyl that's already loose** (NOTES.md, question 2). A square from 0 0 to 100 100 is cut before the slit `40 50 60 50`, before the divider `50 0 50 100`, and before a counter with a 0.1 mm gap. Without the option, all three come first.
3. **A stroke that's split differently is cut twice.** A CIRCLE of radius 10, with the same circle as two half ARCs, gives two closed paths and no discard. Squares of 10 and 5 mm that share part of a side have that part cut twice.
4. **Within a mesh, a ring can be finished before one inside it.** That happened in about a tenth of the generated drawings with junctions. In the 2,900 that were also checked for it, the mesh's outline was always last. Whether each needed a changed join, as the limit says, wasn't checked. A shape around just part of a mesh is also finished before that part.
5. **Whatever follows a DXF's EOF vanishes unannounced.** `cat a.dxf b.dxf | tmp/main` cuts only the first, with no `skip` line.
6. **`cat art.txt | tmp/main --svg art.txt` replaces the artwork** with the SVG.
