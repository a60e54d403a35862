# Cut Path Joiner

`cutjoin` turns artwork made of loose line segments into continuous cuts for a vinyl cutter. It drops doubled strokes, joins ends that are within a tolerance, goes straight on at junctions, cuts inner shapes first, and lists the ends that are still open.

## Running it
Build it with `stet build -o cutjoin`.

    cutjoin [FILE] [--tolerance MM] [--svg FILE]

The input is FILE, or standard input. Each line is a segment, `x1 y1 x2 y2` in millimeters, separated by spaces, tabs or commas. `#` starts a comment. The tolerance is 0.05 mm unless you set it.

```sh
cat > letter.txt <<'END'
# A letter A with a gap in its outline
0 0 30 0
15 40 30 0
15 40 0.3 0.4
10 10 20 10
20.01 10 15 25
15 25 10 10
30 0 0 0
END
./cutjoin letter.txt --svg letter.svg
```
```text
path 1 closed
move 10 10
cut 20 10 line 5
bridge 20.01 10
cut 15 25 line 6
cut 10 10 line 7
path 2 open
move 0 0
cut 30 0 line 2
cut 15 40 line 3
cut 0.3 0.4 line 4
open 0 0 path 2 line 2 gap 0.5 to 0.3 0.4
open 0.3 0.4 path 2 line 4 gap 0.5 to 0 0
discard line 8 double of line 2
6 segments cut, 1 discarded, 1 closed path, 1 open path
```
The last line goes to standard error. With `--tolerance 0.5`, the outline closes too.

| Line | Meaning |
|-|-|
| `path N closed`, `path N open` | A path starts. They come in cutting order. |
| `move X Y` | Go there with the knife up. |
| `cut X Y line L` | Cut to there, along the segment on line L of the input. |
| `bridge X Y` | Cut to there, across a near miss. |
| `open X Y path N line L gap D to X Y` | An open end, and the nearest open end of another segment, D mm away. It stops before `gap` if there's none. |
| `discard line L REASON` | `zero-length`, `double of line M`, or `speck`: joined to nothing, and no longer than the tolerance. |

`--svg` also saves the paths at true size and in cutting order, with the open ones in red.

It exits with 0 once the plan is written, even if ends are open. It exits with 1 for a bad line, 2 for a bad option or input that can't be read, and 3 if the output can't be written. If its reader stops early, as `head` does, it ends quietly with 141.

## Doubles and sharp points
Two segments are *twins* if both their ends match, in either direction, within the tolerance and within half the shorter one's length. The later twin is dropped as a double, and an exact copy always is. But twins are both cut if they're:
- **The two sides of a sharp point or notch.** Followed from each end to the nearest next piece, they meet at a tip one way, and go more than the tolerance apart the other way.
- **Parts of one outline whose pieces meet exactly,** if it's closed, or if they're a neck that widens both ways.

**The limit: a side is told from a copy when its ends miss by less than half the point's width.** The misses at the tip, and where the sides part, are measured against the width where they part. In between, each end has to be nearer to its own next piece than to the other side's. A near copy's distance from its original counts as a miss. Past that limit a side is taken for a copy, and the discard and any open ends are listed as usual. It can also go the other way: a stem that's drawn twice is cut as a spike, if each copy happens to fit one arm of its junction that well.

So unless its outline is exact and closed, a sliver that's never wider than the tolerance counts as a stroke that's drawn twice. So does a point where over 200 ends crowd within a few tolerances of each other, since pieces aren't followed there.

## Speed
On four cores, four million shuffled scraps of lettering (165 MB) take about 0.36 s and 105 MB, with the plan written to a file. A million take 0.12 s and 50 MB. About a fifth of that time goes to the checks below.

The input is packed into about 12 bytes a scrap as it's read, and sorted into tiles. Each tile's plain junctions and doubles are settled on a core of their own, where the rules can only come out one way. Only the tangles that are left, such as crossings and sharp points, go through the full rules.

Artwork goes through the full rules whole if about a tenth of its ends are tangled, or if about 100 crowd within a few tolerances of each other anywhere. That takes about 1 s and 250 MB for each million scraps. Strokes of over 100 mm leave their tiles, and cost about as much. A million random strokes that mostly join nothing take 2.5 s and 380 MB. Long strokes that run together have to be followed piece by piece, so a million scraps that are all one point, or one stroke drawn 40 times, take about 3 s. A junction's time grows with the square of the ends that meet there: 20,000 at one point take from 0.3 to 2 s. Two different outlines that only their exact areas can put in order take time that grows at least with the square of their sides: seconds, for 1,000 sides that often cross.

## How sure it is
The code that makes a plan isn't proved. Its answer is audited on every run, before anything is written, and the program stops with exit code 101 if the audit fails. That it never has to is only tested.

**Checked on every run, by checks that are proved.** No plan is printed or drawn unless it keeps these rules, which src/rules.stet states exactly.
- Every segment that was read is cut once or discarded once, with its own ends and its own line number. That's about the segments before they were packed: each is read back and compared.
- Each reason is true. A double is the twin of an earlier segment, which is cut or is a speck. A speck is no longer than the tolerance, and no open end or other speck is within the tolerance of its ends.
- No two segments that are cut have exactly the same ends.
- No join is wider than the tolerance that you gave, including the one that closes a path.
- Both ends of every open path are listed.
- No path is cut after one that it lies inside, unless the two reach exactly as far along both axes and both diagonals. That's about whole paths. At a junction, a shape that you drew may become part of a larger path, or of several, and then it isn't always cut in its turn. NOTES.md lists the cases.

These proofs start from the numbers and line counts that were read from each block of the text, and stop at the plan that's handed over to be written.

**Checked on every run, by checks that are only tested:**
- Of two closed paths that do reach exactly as far, the one that covers less comes first. The audit measures that with the planner's own code, which the tests compare with a separate, plain version.
- No open end is within the tolerance of the one that's listed as its nearest. The audit takes the planner's word for which that is, so nothing proves that ends get joined, or which are.

**Proved of the planner's parts:**
- The tests of whether two points are within a distance are exact, including the quick ones, and a gap's width is rounded down exactly.
- An end that a tile takes to be clear of its borders has nothing within the tolerance in another tile, and the sweep's rough comparison never rules out a pair that's within it.

**Only tested:**
- That the tiles and their shortcuts change nothing. Whole plans are compared with those of src/flat.tests, which applies the full rules to everything at once. That's done on generated artwork, with tiles of many sizes, shifted copies and crowds.
- Which twins are sides and which are copies, choosing joins, counting crowds and finding the nearest open end. Each is compared with a slow version that tries every pair. The one for twins leaves out crowds. Generated spikes and notches also have to come out whole.
- That dropping doubles never opens an exact outline that's clear of other strokes and doesn't retrace itself.
- That lines go straight on at a junction, even in tiny scraps.
- That a shape which shares a corner, a side or a slit with the one around it is finished first, if nothing else touches them. Doubled scraps of 0.08 mm are only tried with up to 0.004 mm of jitter.
- Reading the text, and writing the plan and the SVG. The quick ways to read and write numbers are compared with plain ones. test/million.sh checks the printed plan for a million scraps against its input, and test/lettering.sh runs four million.
