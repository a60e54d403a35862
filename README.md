# Cut Path Joiner

`cutjoin` turns a DXF drawing, or a list of loose line segments, into continuous cuts for a vinyl cutter. It drops doubled strokes, joins ends that are within a tolerance, goes straight on at junctions, finishes inner shapes first, and lists the ends that are still open.

## Running it
Build it with `stet build -o cutjoin`.

    cutjoin [FILE] [--tolerance MM] [--svg FILE] [--units mm|cm|m|in|ft] [--nearest]

The input is FILE, or standard input. It's either [a DXF drawing](#dxf-drawings) or a plain list. In a list, each line is a segment, `x1 y1 x2 y2` in millimeters, separated by spaces, tabs or commas. `#` starts a comment. The tolerance is 0.05 mm unless you set it.

```sh
cat > letter.txt <<'END'
# A letter A with a gap in its outline
0 0 30 0
15 40 30 0
15 40 0.3 0.4
10 10 20 10
20.01 10 15 25
15 25 10 10
30 0 0 0
END
./cutjoin letter.txt --svg letter.svg
```
```text
path 1 closed
move 10 10
cut 20 10 line 5
bridge 20.01 10
cut 15 25 line 6
cut 10 10 line 7
path 2 open
move 0 0
cut 30 0 line 2
cut 15 40 line 3
cut 0.3 0.4 line 4
open 0 0 path 2 line 2 gap 0.5 to 0.3 0.4
open 0.3 0.4 path 2 line 4 gap 0.5 to 0 0
discard line 8 double of line 2
6 segments cut, 1 discarded, 1 closed path, 1 open path
```
The last line goes to standard error. With `--tolerance 0.5`, the outline closes too.

| Line | Meaning |
|-|-|
| `path N closed`, `path N open` | A path starts. They come in cutting order. |
| `move X Y` | Go there with the knife up. |
| `cut X Y line L` | Cut to there, along the segment on line L of the input. |
| `bridge X Y` | Cut to there, across a near miss. |
| `open X Y path N line L gap D to X Y` | An open end, and the nearest open end of another segment, D mm away. It stops before `gap` if there's none. |
| `discard line L REASON` | `zero-length`, `double of line M`, or `speck`: joined to nothing, and no longer than the tolerance. |
| `skip line L TYPE REASON` | An entity of a DXF that's left out, as `hidden` or `unsupported`. |

`--svg` also saves the paths at true size and in cutting order, with the open ones in red. `--svg /dev/stdout` prints them ahead of the plan. Any other name for the file that the plan is printed to is refused, and so is the input file.

It exits with 0 once the whole plan is written, even if ends are open. It exits with 1 for a bad line or a drawing that's refused, 2 for a bad option or input that can't be read, and 3 if the output can't be written. If its reader stops early, as `head` does, it ends quietly with 141.

## DXF drawings
The input is a text DXF if its first group, after any byte order mark and 999 comments, is `0`, `SECTION`. Its LINE, LWPOLYLINE, POLYLINE, ARC, CIRCLE, ELLIPSE, SPLINE and INSERT entities are cut, ignoring z and widths. Curves become straight pieces that stay within 0.01 mm of them at their final size, and those are planned just as a list of them would be. A curve that's drawn again, to within 0.0001 mm, gets the same pieces, so it's cut once. A piece's line is that of its entity's type name, or of its outermost INSERT's.

`$INSUNITS` gives the unit: 1 for inches, 2 for feet, 4 for mm, 5 for cm and 6 for m. If it's missing or 0, that's mm. `--units` overrides it, is needed for any other code, and is refused with a plain list. The tolerance and the plan are always in millimeters. The plan keeps the drawing's coordinates, and the SVG negates y so that lettering reads properly.

Each entity that's left out is listed once, after the discards, and is counted in the summary:
- `hidden`: it's marked invisible (group 60 is 1), in paper space, or on a layer that's off or frozen. Layer 0 in a block is its INSERT's layer, and a hidden INSERT is skipped whole.
- `unsupported`: anything else, such as TEXT, ATTRIB, HATCH, a mesh, a tilted plane, a SPLINE with only fit points, or an INSERT of a missing block.

A drawing is refused, with its line named and nothing written, if it's binary, ends before EOF or has an unknown unit code. So is one in which what's to be cut has a bad number, a malformed curve, a block that inserts itself, a point beyond 1 km or over 20 million pieces. NOTES.md has the finer points.

## Doubles and sharp points
Two segments are *twins* if both their ends match, in either direction, within the tolerance and within half the shorter one's length. The later twin is dropped as a double, and an exact copy always is. But twins are both cut if they're:
- **The two sides of a sharp point or notch.** Followed from each end to the nearest next piece, they meet at a tip one way, and go more than the tolerance apart the other way.
- **Parts of one outline whose pieces meet exactly,** if it's closed, or if they're a neck that widens both ways.

**The limit: a side is told from a copy when its ends miss by less than half the point's width.** The misses at the tip, and where the sides part, are measured against the width where they part. In between, each end has to be nearer to its own next piece than to the other side's. A near copy's distance from its original counts as a miss. Past that limit a side is taken for a copy, and the discard and any open ends are listed as usual. It can also go the other way: a stem that's drawn twice is cut as a spike, if each copy happens to fit one arm of its junction that well.

So unless its outline is exact and closed, a sliver that's never wider than the tolerance counts as a stroke that's drawn twice. So does a point where over 200 ends crowd within a few tolerances of each other, since pieces aren't followed there.

## Inner shapes first
A *closed shape* is any ring of cut segments, each meeting the next within the tolerance, whichever paths they fall in. It's finished when its last segment is cut, and none is finished before one that lies inside it.

All the paths that cut a shape wait for the shapes inside it. A path that cuts both is started so that it finishes the inner one first. Where that can't do it, the inner shape is cut as a closed path of its own, and the knife doesn't go straight on at its junctions. An outline with a gap follows the shapes inside it too. Artwork without a junction is just ordered path by path.

**The limits, where the shapes or "inside" are unclear:**
- **Shapes that are connected in several places,** like a grid's boxes or circles that share a few scraps, count as one *mesh*. Its outline is finished last, as a closed path of its own if need be. Its paths wait for every other shape within its reach along both axes and both diagonals, so a decal is finished before its box. Within the outline, shapes are only put in order if the mesh has at most 100 areas, nothing in it crosses, and no join has to change. Three shapes that run together may count as crossing, if they don't all have corners in the same places. A shape that's around just a part of a mesh doesn't wait for that part. Where a mesh's lines cross, its outline can be misjudged, and then it may not wait. A closed path of it still follows any closed path that stands clear inside it.
- **Circles that touch.** Where three or more touch away from their own corners, the straightest joins may lead from one to another. About one such nest in a hundred then has two inner circles out of order.
- **Shapes that cross.** One is inside another if it reaches no farther, and the middles of up to eight of its scraps are inside it or within the tolerance of it. Where over four shapes that cross each other are all around a fifth, only the four that are due first are sure to wait for it.
- **Tiny scraps and slivers.** Ends that weren't joined only meet within half of the longer scrap's length, if that's less than the tolerance. A ring that's on average no wider than the tolerance isn't a shape, unless it's a path of its own. If two ends of an outline only meet by way of a third, it's put in order where that's possible, but it isn't made a path of its own.
- **Outlines with gaps.** The gap is taken to be a straight line, and each path is taken by itself. Where shapes run together, dropping a double can open them. Circles in 1 mm scraps with 0.01 mm of jitter that touch the inside of another are then out of order about once in a thousand tries.

## Going to the nearest path
Paths usually go along the roll from left to right, which can take the knife back and forth across it. With `--nearest`, the knife begins at 0 0, and after each path goes from that path's last point to the nearest start, in a straight line. A tie goes to the path that's earlier without the option.

Only the order changes. Each path keeps its joins, its start and its direction, and the gaps, discards, skips, summary and exit code are the same. The paths' numbers, the `open` lines and the SVG follow the new order.

**Inner shapes are still finished first,** within the limits above. So the knife passes over a path that has to wait, and takes the nearest that doesn't:
- A closed path, or an outline with a gap, waits for the paths inside it, such as a counter, a slit, or a divider that ends on it. It doesn't wait for one in a hollow that's open to the outside.
- A mesh's paths wait for the closed shapes within its reach.
- No ring of a frame or a mesh is closed before the open paths inside it are cut.
- A frame of several paths may be started before the shapes inside it. But if that order would finish any frame or mesh too soon, then all of them wait as they do without the option.

## Other limits
The program exits with 0 in each of these cases.
- Lines that cross without sharing ends aren't a frame, so a panel inside may be cut after them.
- A stroke that's drawn again but split differently is cut twice. So is a straight-sided border of two closed polylines, if rounding moves one of its corners.
- A wide tolerance can open a small letter, such as an X at its waist.
- Block names in Shift-JIS can be confused, and the wrong block is then cut.
- Whatever follows a DXF's EOF is ignored.
- A whole ELLIPSE whose angles have three decimal places can be taken for a speck.
- `--svg` can replace artwork that's piped in, as in `cat art.txt | cutjoin --svg art.txt`.

## Speed
On four cores, four million shuffled scraps of lettering (165 MB) take about 0.36 s and 105 MB, with the plan written to a file. A million take 0.12 s and 50 MB. About a fifth of that time goes to the checks below. If some shapes have to be put in order at junctions, as in a weeding frame, it takes about a quarter longer.

A DXF is held in memory whole, and read on one core. A million LINEs take about 0.7 s and 140 MB, and 20 million pieces of circles about 3 s and 1.2 GB.

On 100,000 paths, `--nearest` adds 0.2 to 0.5 s for decals, letters, nested shapes or loose strokes, about 1.5 s if the shapes overlap a lot, and up to 3 s for very long hatching or rays. A million decals take 2 to 4 s more. **The limit:** its time grows with the square of the paths that are within each other's reach without being inside. 5,000 Cs, each in the next one's hollow, can take 14 s, and 100,000 bent strokes that each span much of the sheet take 10 s. It also takes about 9 s on 40 strips that each have 2,500 teeth with holes.

The input is packed into about 12 bytes a scrap as it's read, and sorted into tiles. Each tile's plain junctions and doubles are settled on a core of their own, where the rules can only come out one way. Only the tangles that are left, such as crossings and sharp points, go through the full rules.

Artwork goes through the full rules whole if about a tenth of its ends are tangled, or if about 100 crowd within a few tolerances of each other anywhere. That takes about 1 s and 250 MB for each million scraps. Strokes of over 100 mm leave their tiles, and cost about as much. A million random strokes that mostly join nothing take 2.5 s and 380 MB. Long strokes that run together have to be followed piece by piece, so a million scraps that are all one point, or one stroke drawn 40 times, take about 3 s. A junction's time grows with the square of the ends that meet there: 20,000 at one point take about 2 s. A million scraps that all end at junctions, as in a weeding grid, take 3 to 5 s and up to 600 MB. A grid in 1 mm scraps takes 0.3 s, but a traced bitmap of a million scraps takes over 30 s. Two different outlines that only their exact areas can put in order take time that grows at least with the square of their sides: seconds, for 1,000 sides that often cross.

## How sure it is
The code that makes a plan isn't proved. Its answer is audited on every run, before anything is written, and the program stops with exit code 101 if the audit fails. That it never has to is only tested.

**Checked on every run, by checks that are proved.** No plan is printed or drawn unless it keeps these rules. src/rules.stet states them exactly, apart from the last, which is in src/nearest/nearest.stet.
- Every segment that was read is cut once or discarded once, with its own ends and its own line number.
- Each reason is true. A double is the twin of an earlier segment, which is cut or is a speck. A speck is no longer than the tolerance, and no open end or other speck is within the tolerance of its ends.
- No two segments that are cut have exactly the same ends. That near copies are dropped is only tested.
- No join is wider than the tolerance that you gave, including the one that closes a path.
- Both ends of every open path are listed.
- A closed path is cut before any closed path that it *stands clear inside*: one that winds around it, and doesn't cross it or come within the tolerance of it along both axes. There are two exceptions, which go by the planner's list below: four other listed shapes touch the outer path, or one of the two paths cuts part of a listed shape whose other parts touch the outer path.
- Each outline on the planner's list is finished after all that's listed as inside it, whichever paths cut them.
- Without `--nearest`, any path is cut before the paths that it lies inside. That leaves out a path that cuts part of a listed shape, and two paths that reach exactly as far along both axes and both diagonals.
- With `--nearest`, any path, open or closed, is cut before an outline that *encloses* it, closed or with a gap, even if they touch. That's one that reaches as far in every direction, winds around some of the ends and middles of the path's scraps, and has the rest within half the tolerance of its own scraps along both axes. It leaves out the same paths as the rule above.
- `--nearest` gives back exactly the paths that it was handed, each once, with the same joins, starts and directions. That those are the paths of the plan without the option is only tested.

**So "inner shapes first" is only partly proved.** At junctions, the planner lists each mesh and each shape that has to wait, with its outline and what's inside it. The audit takes that list on trust, and the planner leaves out a shape that it can't put in order. So for shapes that touch, or that are divided among paths, the rule is only tested.

These proofs start from the numbers and line counts that were read from each block of the text, and stop at the plan that's handed over to be written. For a DXF they start from its pieces, numbered in order in place of lines.

**Checked on every run, by checks that are only tested:**
- Of two closed paths that do reach exactly as far, and cut no part of a listed shape, the one that covers less comes first. With `--nearest`, that's only if the other encloses it. The audit measures that with the planner's own code, which the tests compare with a separate, plain version.
- No open end is within the tolerance of the one that's listed as its nearest. The audit takes the planner's word for which that is, so nothing proves that ends get joined, or which are.

**Proved of the planner's parts:**
- The tests of whether two points are within a distance are exact, including the quick ones, and a gap's width is rounded down exactly.
- Two shortcuts in the search for ends to join are safe. An end that's taken to be clear of its tile's borders has nothing within the tolerance in another tile, and the first, rough comparison of two ends never rules out a pair that's within it. The rest of that search is only tested.

**Only tested:**
- That the tiles and their shortcuts change nothing. Whole plans are compared with those of src/testing/flat.tests, which applies the full rules to everything at once, but shares the search for shapes and their turns. That's done on generated artwork, with tiles of many sizes, shifted copies and crowds.
- Which twins are sides and which are copies, choosing joins, counting crowds and finding the nearest open end. Each is compared with a slow version that tries every pair. The one for twins leaves out crowds. Generated spikes and notches also have to come out whole.
- That dropping doubles never opens an exact outline that's clear of other strokes and doesn't retrace itself.
- That lines go straight on at a junction, even in tiny scraps.
- That the shapes are found, and so that inner ones are finished first. Generated drawings are judged by the shapes that were drawn: nests with notches, slits and strokes, shapes that share a corner or a side, touching circles that are still closed, nests of circles that touch at one point, boxes that stand on a frame's side, and grids with decals. That a decal comes before its own box, and the order within a mesh, aren't audited.
- That `--nearest` takes the nearest path, and only passes over one that has to wait. Generated decals, strokes, frames and grids are compared with a version that tries every path. With that option, it's also only tested that an open path precedes a frame or a mesh of several paths. The generated drawings above are run in both orders, and others are checked for any cut in vinyl that has come loose. test/nearest.sh runs jobs of 100,000 paths.
- That a join is only changed where order won't do, and that paths which needn't wait keep their starts. Only examples test those.
- All that's particular to DXF: that every entity is cut or listed, that the pieces are within 0.01 mm and meet exactly, that an arc keeps its length, that a repeated curve is cut once, and the line numbers that are printed. Generated arcs, ellipses, splines and nested blocks are compared with their textbook formulas, and generated layers and blocks with a plain version of the rules. No drawing from a real CAD program has been tried. test/dxf.sh compares a million LINEs with the same plain list, and runs 20 million pieces.
- That `--svg` never replaces the artwork or the plan.
- Reading the text, and writing the plan and the SVG. The quick ways to read and write numbers are compared with plain ones. test/million.sh checks the printed plan for a million scraps against its input, test/lettering.sh runs four million, and test/junctions.sh runs grids and frames.
