# Cut Path Joiner

Artwork for a vinyl sign often looks whole, but is really a great many loose scraps of line. `cutjoin` turns those scraps into continuous paths for the cutter. It drops strokes that were drawn twice, joins ends that nearly meet, and cuts the hole in a letter before the letter's outline. It also lists the ends that are still open, since those would stop a letter from peeling cleanly.

## Running it
These commands build the program, and plan the cuts for a letter A.

```sh
stet build -o cutjoin
cat > letter.txt <<'END'
# A letter A with a gap in its outline
0 0 30 0
15 40 30 0
15 40 0.3 0.4
10 10 20 10
20.01 10 15 25
15 25 10 10
30 0 0 0
END
./cutjoin letter.txt --svg letter.svg
```
```text
path 1 closed
move 10 10
cut 20 10 line 5
bridge 20.01 10
cut 15 25 line 6
cut 10 10 line 7
path 2 open
move 0 0
cut 30 0 line 2
cut 15 40 line 3
cut 0.3 0.4 line 4
open 0 0 path 2 line 2 gap 0.5 to 0.3 0.4
open 0.3 0.4 path 2 line 4 gap 0.5 to 0 0
discard line 8 double of line 2
6 segments cut, 1 discarded, 1 closed path, 1 open path
```

The plan cuts the hole first and then the outline, which has a gap of 0.5 mm. Line 8 repeats line 2, so it's discarded. The last line is a summary, and goes to standard error. With `--tolerance 0.5`, the outline closes too.

    cutjoin [FILE] [--tolerance MM] [--svg FILE] [--units mm|cm|m|in|ft] [--nearest]

The artwork comes from FILE, or from standard input. It's either [a DXF drawing](#dxf-drawings) or a plain list. Each line of a list is a segment, `x1 y1 x2 y2` in millimeters, separated by spaces, tabs or commas. A `#` starts a comment.
- `--tolerance` says how far apart two ends may be and still be joined. It's 0.05 mm unless you set it.
- `--svg` also saves the paths as a picture, at true size and in cutting order, with the open ones in red.
- `--units` gives a DXF's unit, whatever the file says.
- `--nearest` has the knife [go to the nearest path next](#going-to-the-nearest-path), and not along the roll.

## What's proved, and what's only tested
The code that makes a plan isn't proved. Instead, an audit checks every plan before it's written, and nearly all of the audit is proved. If a plan breaks one of these rules, the program stops with exit code 101. That it never has to is only tested.

**These rules are checked on every run, by checks that are proved.**
- Every segment is cut once, or is discarded once for a true reason.
- No two segments with exactly the same ends are both cut.
- Ends that are farther apart than the tolerance are never joined.
- Both ends of every open path are listed.
- A closed path is cut before a closed path that it stands clear inside, with two exceptions where other shapes touch the outer one.
- `--nearest` gives back the very paths that it was handed, in a new order.

**The rest is only tested.** That includes:
- reading the artwork, turning a DXF's curves into segments, and writing the plan and the SVG;
- that near copies are dropped, that ends which could be joined are joined, and that the knife goes straight on at a junction;
- that inner shapes come first where shapes touch, or where several paths cut one shape;
- that `--nearest` really takes the nearest path.

No drawing from a real CAD program has been tried. [The checks in detail](#the-checks-in-detail) says exactly what's covered.

The rest of this page gives the finer points and the limits. NOTES.md has the remaining rules, and [src/README.md](src/README.md) is a map of the code.

## The plan
| Line | Meaning |
|-|-|
| `path N closed`, `path N open` | A path starts. They come in cutting order. |
| `move X Y` | Go there with the knife up. |
| `cut X Y line L` | Cut to there, along the segment on line L of the input. |
| `bridge X Y` | Cut to there, across a near miss. |
| `open X Y path N line L gap D to X Y` | An open end, and the nearest open end of another segment, D mm away. It stops before `gap` if there's none. |
| `discard line L REASON` | `zero-length`, `double of line M`, or `speck`: joined to nothing, and no longer than the tolerance. |
| `skip line L TYPE REASON` | An entity of a DXF that's left out, as `hidden` or `unsupported`. |

`--svg /dev/stdout` prints the SVG ahead of the plan. Any other name for the file that the plan is printed to is refused, and so is the input file.

| Exit code | Meaning |
|-|-|
| 0 | The whole plan was written, even if some ends are open. |
| 1 | A line is bad, or a drawing is refused. |
| 2 | An option is bad, or the input can't be read. |
| 3 | The output can't be written. |
| 141 | The plan's reader stopped early, as `head` does. Nothing is reported. |

## DXF drawings
The input is a text DXF if its first group, after any byte order mark and 999 comments, is `0`, `SECTION`. Its LINE, LWPOLYLINE, POLYLINE, ARC, CIRCLE, ELLIPSE, SPLINE and INSERT entities are cut, ignoring z and widths. Curves become straight pieces that stay within 0.01 mm of them at their final size, and those are planned just as a list of them would be. A curve that's drawn again, to within 0.0001 mm, gets the same pieces, so it's cut once. A piece's line is that of its entity's type name, or of its outermost INSERT's.

`$INSUNITS` gives the unit: 1 for inches, 2 for feet, 4 for mm, 5 for cm and 6 for m. If it's missing or 0, that's mm. `--units` overrides it, is needed for any other code, and is refused with a plain list. The tolerance and the plan are always in millimeters. The plan keeps the drawing's coordinates, and the SVG negates y so that lettering reads properly.

Each entity that's left out is listed once, after the discards, and is counted in the summary:
- `hidden`: it's marked invisible (group 60 is 1), in paper space, or on a layer that's off or frozen. Layer 0 in a block is its INSERT's layer, and a hidden INSERT is skipped whole.
- `unsupported`: anything else, such as TEXT, ATTRIB, HATCH, a mesh, a tilted plane, a SPLINE with only fit points, or an INSERT of a missing block.

A drawing is refused, with its line named and nothing written, if it's binary, ends before EOF or has an unknown unit code. So is one in which what's to be cut has a bad number, a malformed curve, a block that inserts itself, a point beyond 1 km or over 20 million pieces.

## Doubles and sharp points
Two segments are *twins* if both their ends match, in either direction, within the tolerance and within half the shorter one's length. The later twin is dropped as a double, and an exact copy always is. But twins are both cut if they're:
- **The two sides of a sharp point or notch.** Followed from each end to the nearest next piece, they meet at a tip one way, and go more than the tolerance apart the other way.
- **Parts of one outline whose pieces meet exactly,** if it's closed, or if they're a neck that widens both ways.

**The limit: a side is told from a copy when its ends miss by less than half the point's width.** The misses at the tip, and where the sides part, are measured against the width where they part. In between, each end has to be nearer to its own next piece than to the other side's. A near copy's distance from its original counts as a miss. Past that limit a side is taken for a copy, and the discard and any open ends are listed as usual. It can also go the other way: a stem that's drawn twice is cut as a spike, if each copy happens to fit one arm of its junction that well.

So unless its outline is exact and closed, a sliver that's never wider than the tolerance counts as a stroke that's drawn twice. So does a point where over 200 ends crowd within a few tolerances of each other, since pieces aren't followed there.

## Inner shapes first
A *closed shape* is any ring of cut segments, each meeting the next within the tolerance, whichever paths they fall in. It's finished when its last segment is cut, and none is finished before one that lies inside it.

All the paths that cut a shape wait for the shapes inside it. A path that cuts both is started so that it finishes the inner one first. Where that can't do it, the inner shape is cut as a closed path of its own, and the knife doesn't go straight on at its junctions. An outline with a gap follows the shapes inside it too. Artwork without a junction is just ordered path by path.

**The limits, where the shapes or "inside" are unclear:**
- **Shapes that are connected in several places,** like a grid's boxes or circles that share a few scraps, count as one *mesh*. Its outline is finished last, as a closed path of its own if need be. Its paths wait for every other shape within its reach along both axes and both diagonals, so a decal is finished before its box. Within the outline, shapes are only put in order if the mesh has at most 100 areas, nothing in it crosses, and no join has to change. Three shapes that run together may count as crossing, if they don't all have corners in the same places. A shape that's around just a part of a mesh doesn't wait for that part. Where a mesh's lines cross, its outline can be misjudged, and then it may not wait. A closed path of it still follows any closed path that stands clear inside it.
- **Circles that touch.** Where three or more touch away from their own corners, the straightest joins may lead from one to another. About one such nest in a hundred then has two inner circles out of order.
- **Shapes that cross.** One is inside another if it reaches no farther, and the middles of up to eight of its scraps are inside it or within the tolerance of it. Where over four shapes that cross each other are all around a fifth, only the four that are due first are sure to wait for it.
- **Tiny scraps and slivers.** Ends that weren't joined only meet within half of the longer scrap's length, if that's less than the tolerance. A ring that's on average no wider than the tolerance isn't a shape, unless it's a path of its own. If two ends of an outline only meet by way of a third, it's put in order where that's possible, but it isn't made a path of its own.
- **Outlines with gaps.** The gap is taken to be a straight line, and each path is taken by itself. Where shapes run together, dropping a double can open them. Circles in 1 mm scraps with 0.01 mm of jitter that touch the inside of another are then out of order about once in a thousand tries.

## Going to the nearest path
Paths usually go along the roll from left to right, which can take the knife back and forth across it. With `--nearest`, the knife begins at 0 0, and after each path goes from that path's last point to the nearest start, in a straight line. A tie goes to the path that's earlier without the option.

Only the order changes. Each path keeps its joins, its start and its direction, and the gaps, discards, skips, summary and exit code are the same. The paths' numbers, the `open` lines and the SVG follow the new order.

**Inner shapes are still finished first,** within the limits above. So the knife passes over a path that has to wait, and takes the nearest that doesn't:
- A closed path, or an outline with a gap, waits for the paths inside it, such as a counter, a slit, or a divider that ends on it. It doesn't wait for one in a hollow that's open to the outside.
- A mesh's paths wait for the closed shapes within its reach.
- No ring of a frame or a mesh is closed before the open paths inside it are cut.
- A frame of several paths may be started before the shapes inside it. But if that order would finish any frame or mesh too soon, then all of them wait as they do without the option.

## Other limits
The program gives no error in any of these cases.
- Lines that cross without sharing ends aren't a frame, so a panel inside may be cut after them.
- A stroke that's drawn again but split differently is cut twice. So is a straight-sided border of two closed polylines, if rounding moves one of its corners.
- A wide tolerance can open a small letter, such as an X at its waist.
- Block names in Shift-JIS can be confused, and the wrong block is then cut.
- Whatever follows a DXF's EOF is ignored.
- A whole ELLIPSE whose angles have three decimal places can be taken for a speck.
- `--svg` can replace artwork that's piped in, as in `cat art.txt | cutjoin --svg art.txt`.

## Speed
These times are on four cores, with the plan written to a file. A DXF is held in memory whole, and read on one core.

| Artwork | Time | Memory |
|-|-|-|
| A million shuffled scraps of lettering | 0.12 s | 50 MB |
| Four million of them (165 MB) | 0.36 s | 105 MB |
| A DXF of a million LINEs | 0.7 s | 140 MB |
| A DXF of circles, in 20 million pieces | 3 s | 1.2 GB |
| A million random strokes that mostly join nothing | 2.5 s | 380 MB |
| A million scraps that are all one sharp point, or one stroke drawn 40 times | 3 s | |
| A weeding grid in 1 mm scraps | 0.3 s | |
| A million scraps that all end at junctions, as in a weeding grid | 3 to 5 s | up to 600 MB |
| A traced bitmap of a million scraps | over 30 s | |

Lettering takes about a quarter longer if some shapes have to be put in order at junctions, as in a weeding frame. Artwork takes about 1 s and 250 MB for each million scraps if about a tenth of its ends are tangled, or if about 100 crowd within a few tolerances of each other anywhere. Strokes of over 100 mm cost about as much.

A junction's time grows with the square of the ends that meet there, so 20,000 at one point take about 2 s. Two different outlines that only their exact areas can put in order take time that grows at least with the square of their sides. That's seconds for 1,000 sides that often cross.

On 100,000 paths, `--nearest` adds 0.2 to 0.5 s for decals, letters, nested shapes or loose strokes. It adds about 1.5 s if the shapes overlap a lot, up to 3 s for very long hatching or rays, and 2 to 4 s for a million decals. Its time grows with the square of the paths that are within each other's reach without being inside. So 5,000 Cs, each in the next one's hollow, can take 14 s, and 100,000 bent strokes that each span much of the sheet take 10 s. It takes about 9 s on 40 strips that each have 2,500 teeth with holes.

## The checks in detail
src/rules.stet states the proved rules exactly, apart from the one on `--nearest`'s paths, which is in src/nearest/nearest.stet. The proofs start from the numbers and line counts that were read, or from a DXF's pieces, and stop at the plan that's handed over to be written.

**The proved checks also cover these points.**
- Each segment keeps its own ends and its own line number, and the join that closes a path is within the tolerance too.
- A double is the twin of an earlier segment, which is cut or is a speck. A speck is no longer than the tolerance, and no open end or other speck is within the tolerance of its ends.
- At junctions, the planner lists each mesh and each shape that has to wait, with its outline and what's inside it. Each listed outline is finished after all that's listed inside it. The audit takes that list on trust, and the planner leaves out a shape that it can't put in order.
- A path *stands clear inside* one that winds around it, and doesn't cross it or come within the tolerance of it along both axes. The two exceptions are that four other listed shapes touch the outer path, and that one of the two paths cuts part of a listed shape whose other parts touch the outer path.
- Without `--nearest`, any path is cut before the paths that it lies inside. That leaves out a path that cuts part of a listed shape, and two paths that reach exactly as far along both axes and both diagonals.
- With `--nearest`, any path is cut before an outline that *encloses* it, closed or with a gap, even if they touch. Such an outline reaches as far in every direction, winds around some of the ends and middles of the path's scraps, and has the rest within half the tolerance of its own scraps along both axes. This leaves out the same paths as the rule above.

**Two more checks run every time, but are only tested.**
- Of two closed paths that reach exactly as far, and cut no part of a listed shape, the one that covers less comes first. With `--nearest`, that's only if the other encloses it. The audit measures them with the planner's own code.
- No open end is within the tolerance of the one that's listed as its nearest. The audit takes the planner's word for which that is.

**A few of the planner's parts are proved.** Its tests of whether two points are within a distance are exact, and so is the rounding of a gap's width. Two shortcuts in its search for ends never rule out a pair that's within the tolerance, but the rest of that search is only tested.

**The tests work in three ways.**
- They compare the program with slow, plain versions on generated artwork. That covers whole plans, twins and sides, joins, crowds, gaps, areas, the nearest order, numbers, and a DXF's curves, layers and blocks. The version for whole plans shares the planner's rules for doubles and joins and its search for shapes, and the one for twins leaves out crowds.
- They judge generated drawings by the shapes that were drawn, in both orders. Inner shapes have to be finished first, exact outlines have to stay closed, and `--nearest` mustn't move a cut into vinyl that has come loose. Nothing but tests checks the order within a mesh, that a decal precedes its own box, that an open path precedes a frame of several paths with `--nearest`, or that the option is handed the paths of the usual plan.
- They run examples. Only those check that a join is changed just where order won't do, that paths which needn't wait keep their starts, and that `--svg` refuses the artwork's file and the plan's. The scripts in test/ run jobs of up to 20 million pieces.
