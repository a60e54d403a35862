# Notes

## Open questions
1. Should a join change, so that shapes within a mesh are finished in order? For now it doesn't, as README.md's limits say. It matters where three or more circles touch away from their own corners, and the straightest joins lead from one to another. About one such nest in a hundred then has two inner circles out of order.
2. Is an arc from 359.99999° to 0.00001° a speck or a whole turn? It passes through 0°, but its angles are also a whole turn apart to within 0.000001 radians. For now it's a whole turn.

## Rules that must always hold
1. Every segment that I send is cut exactly once, or is listed as discarded with a true reason.
2. Ends farther apart than the tolerance are never joined.
3. A closed shape lying inside another is finished first, however the joins divide them among paths. README.md gives the limits where "inside" or the shapes are unclear.
4. Of two segments with exactly the same ends, only one is cut, and a curve doesn't lose pieces just because they're tiny.
5. Ends that could be joined aren't left open, and the knife goes as straight as it can through a junction, unless rule 3 needs another join.
6. Every end that's left open is listed.
7. Dropping doubles never opens an outline whose pieces meet exactly, unless it exactly retraces itself or comes within the tolerance of another stroke.
8. Exit code 0 means that the whole plan was written.
9. Nothing in a DXF drawing vanishes unannounced: every entity is cut, discarded or listed as skipped.
10. A drawing's pieces are at true size, within 0.01 mm of what was drawn, and keep every rule for segments.
11. An entity's pieces meet exactly, and a closed one ends exactly where it starts. The same curve drawn twice, in either direction and to within 0.0001 mm, is cut once.
12. With `--nearest`, I get the very same paths as without it, each cut once. It never moves a path after an outline around it.

## Other rules
- Numbers are rounded to the nearest 0.000001 mm as they're read, and the rules apply to the rounded ones. They may have an exponent, and have to be within 1 km of zero, which keeps the arithmetic exact.
- One bad line refuses a whole plain list, and the first such line is named.
- Lines end in LF or CR LF. A comment that goes on after a CR is a bad line, since it could hide segments.
- A double is only compared with earlier segments that aren't doubles themselves. It names the earliest of its twins, except that beside a sharp point it names the side that it copies.
- A partial overlap isn't a double. A stroke that's drawn twice, but split at different points, is cut twice. If it stands alone, the two are joined into a closed path.
- Of each pair of twins the earlier is kept, so the cut may switch between an outline and its near copy. If they're nearly the tolerance apart, that can open a gap, which is listed.
- An end that stops on another path, like the stem of a T, is listed as open.
- An exact closed outline that passes some corner twice may hold a copy of itself. That copy is dropped, unless dropping it would leave an open end.
- Ends are joined in pairs, and are never moved. A segment is never joined to itself. A gap of exactly the tolerance is joined.
- The straightest pair is joined first. Ties go to the nearer pair, and then to the earlier lines.
- Ends within the tolerance of an end of a tiny scrap (one no longer than twice the tolerance) are joined before the rest, nearest first and then straightest, so that the scrap isn't jumped over. Where the gaps are more than about half as long as such scraps, their order is ambiguous, and a curve may come out in pieces.
- Ends along the two sides of a point, a notch or a neck are joined in the same way, so that the knife doesn't jump from one side to the other.
- If a notch or a spike is narrower than the tolerance at its mouth, and no two of its pieces are twins, the mouth is a junction like any other. Both sides are cut, but as a path of their own.
- A junction of tiny scraps is still joined straightest first, if its three or more ends are within a quarter of the shortest scrap's length of each other. That leaves out ends that meet another exactly, and those beside the sides of a point.
- Segments that cross or touch away from their ends aren't split or joined.
- An open path starts at its left end, and a closed one at the leftmost point where the knife enters a segment.
- But a path that comes back to one of its own ends is turned so that its outermost loop is finished last. An open one may then start at its right end. A closed one starts just after that loop.
- Unless they have to wait, paths go roughly from left to right, with larger ones later. Open paths are ordered with the closed ones, so an outline with a gap still follows the shapes inside it.
- Of two shapes that reach equally far in all eight directions, the one that covers less goes first. That's measured on 256 level lines, and by their exact areas if those can't tell. A closed path covers all that it winds around. An open one covers nothing, so there it goes first, even if it's an outline with a gap.
- A shape in a pocket that an outline encloses, but doesn't wind around, is cut first, unless it also reaches as far as the outline in all eight directions.
- A closed shape is any ring of cut segments, each meeting the next within the tolerance. It's finished when its last segment is cut, and two that share that segment finish together.
- All the paths that cut a shape wait until the shapes inside it are finished, and otherwise keep their order. A path that cuts both is started so that it finishes the inner one first.
- Where order and starts can't do it, the inner shape is cut as a closed path of its own. The ends that this frees are joined by the usual rules, or listed as open. Other joins stay.
- If that inner shape is a mesh, or its own ends are too far apart to be joined, the outer shape is cut as a closed path of its own instead.
- A frame's paths wait for the shapes inside it even if its last side would have come late enough anyway. If a path cuts both the frame and one of those shapes, it doesn't wait for another that shares a path with the frame.
- A mesh's path doesn't wait for a shape that it lies inside, such as the middle one of three circles that touch.
- An outline with a gap waits as a closed one does, if the shapes inside it have to wait or share a path. Any bent open path counts as one.
- A closed path of a tangled mesh waits for any closed path that stands clear inside it. One doesn't stand clear if it's part of a mesh that runs out across the outer path, if that is itself part of a mesh, or if four shapes cross it.
- A gap's width is rounded down to 0.000001 mm.
- The SVG uses a plain list's coordinates as they are, so y points down, and negates a DXF's y. It's saved whole or not at all, before the plan is printed, and `--svg` can't name FILE, or the file that standard input is redirected from. It can't tell if that file comes through a pipe, has been partly read already or is open for writing too.
- Nor can `--svg` name the file that standard output is redirected to, even through a link or as /dev/stderr. Only /dev/stdout, /dev/fd/1 and /proc/self/fd/1 print the SVG there, ahead of the plan.

## Other rules for `--nearest`
These take the place of the rules above on which path goes when. Joins, starts and directions are still chosen by those.
- The knife begins at 0 0, and goes to the nearest start of a path that needn't wait. A tie goes to the path that's earlier without the option. A closed path leaves the knife at its start, even if it ends with a bridge.
- A path waits for the paths that it winds around, open or closed, with any gap taken as a straight line. So any bent open path counts as an outline. Where they cross, the inner one's start has to be inside too, besides the middles that README.md names.
- A path that crosses itself doesn't wait for a shape in a pocket that it doesn't wind around, unless it crosses at junctions. Nor does a whole outline wait for a path that follows it without the option.
- A path that would close a ring of a frame or a mesh waits for every open path inside that frame or mesh. Where a mesh's lines cross, that's every one within its reach.
- If that would have paths wait for each other, then all the paths of every frame and mesh on the sheet wait instead, but only for the open paths that precede them without the option.
- Where junctions divide shapes among paths, such as a frame's sides, the nearest order is kept if it finishes every inner shape first. If it doesn't, then all such paths on the sheet wait as they do without the option.

## Other rules for DXF
- An entity is invisible, and so `hidden`, if its group 60 is the number 1. Any other value there is ignored, as is the group on a VERTEX.
- A bad number, a malformed curve, a far point or a block that inserts itself doesn't refuse a drawing if it's in a skipped entity or an unused block.
- An ARC or ELLIPSE whose two angles are equal is a whole turn. Files round 2π, so it's also one if they're a whole turn apart to within 0.000001 radians, or if its end is up to 0.0001 radians over a whole turn above its start, or up to 0.000001 below its start. Any other keeps its length, however short, even through 0°.
- Only the final millimeters are rounded, and only they have to be within 1 km of zero, along each axis. An arc's center or a control point may be farther.
- Where a rule goes by the earlier line, pieces that share a line go by their order. An INSERT's copies go row by row.
- A far point, or the piece that's one too many, is blamed on the line that the piece would have had. Other faults name their own line.
- A curve is malformed if it lacks a coordinate, a radius or an angle, if its own counts are wrong, or if its radius is negative or its ratio isn't positive. So is a VERTEX outside a POLYLINE, and a SPLINE whose knots don't fit or go backward, that has a weight that isn't positive, or that jumps.
- A polyline with one vertex, a vertex that's repeated and a radius of 0 give `zero-length` discards.
- A polyline with no vertex, an INSERT of a block that's empty or in another file, and an entity outside any section or block are `unsupported`.
- An ATTRIB is listed by itself, and is `hidden` if its INSERT is.
- A plane is tilted if it leans by more than one in a billion. A LINE or a 3D POLYLINE has no plane, so it's always cut. A smoothed POLYLINE is cut along its fitted vertices, and not its frame.
- A SPLINE that's marked closed, but whose ends are over 0.0001 mm apart, is closed by a straight piece.
- An arc, a spline or a polyline that's within 0.0001 mm of an earlier one gets that one's pieces, at any tolerance. So does a whole circle or ellipse, even from another start.
- A bulge in a longer polyline keeps its own ends, so if they differ from its original's, it only gets as many pieces. Those go by the rule for doubles, as do a LINE and a closed polyline or spline that starts elsewhere.
- A curve that's drawn again in several parts, or as an arc and as a SPLINE, is still cut twice, unless the pieces happen to match.
- Block names ignore case too. In a name that isn't UTF-8, only A to Z do. An INSERT with 0 rows or columns has one.
- In a `skip` line, each byte of a type that isn't printable ASCII, or is a space, is shown as `?`.
