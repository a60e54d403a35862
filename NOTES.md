# Notes

## Rules that must always hold
1. Every segment that I send is cut exactly once, or is listed as discarded with a true reason.
2. Ends farther apart than the tolerance are never joined.
3. A closed shape lying inside another is finished first, however the joins divide them among paths. README.md gives the limits where "inside" or the shapes are unclear.
4. Of two segments with exactly the same ends, only one is cut, and a curve doesn't lose pieces just because they're tiny.
5. Ends that could be joined aren't left open, and the knife goes as straight as it can through a junction, unless rule 3 needs another join.
6. Every end that's left open is listed.
7. Dropping doubles never opens an outline whose pieces meet exactly, unless it exactly retraces itself or comes within the tolerance of another stroke.
8. Exit code 0 means that the whole plan was written.
9. Nothing in a DXF drawing vanishes unannounced: every entity up to its EOF is cut, discarded or listed as skipped.
10. A drawing's pieces are at true size, within 0.01 mm of what was drawn, and keep every rule for segments.
11. An entity's pieces meet exactly, and a closed one ends exactly where it starts. The same curve drawn twice, in either direction and to within 0.0001 mm, is cut once.
12. With `--nearest`, I get the very same paths as without it, each cut once. It never moves a path after an outline around it.

## Other rules
These are the ones that neither SPEC.md nor README.md gives.

### Numbers and files
- Numbers may have an exponent, and have to be within 1 km of zero, which keeps the arithmetic exact. They're rounded to the nearest 0.000001 mm as they're read, and the rules apply to the rounded ones. A gap's width is rounded down.
- One bad line refuses a whole plain list, and the first such line is named. Lines end in LF or CR LF, and a comment that goes on after a CR is a bad line, since it could hide segments.
- The SVG is saved whole or not at all, before the plan is printed. It uses a plain list's coordinates as they are, so y points down.
- `--svg` can't name the file that standard input is redirected from, but it can't tell if that has been partly read or is open for writing too. Nor can it name the plan's file through a link or as /dev/stderr. /dev/fd/1 and /proc/self/fd/1 count as /dev/stdout.

### Doubles
- A double is only compared with earlier segments that aren't doubles themselves. It names the earliest of its twins, except that beside a sharp point it names the side that it copies.
- Since the earlier twin is kept, the cut may switch between an outline and its near copy. If they're nearly the tolerance apart, that can open a gap, which is listed.
- A partial overlap isn't a double. If a stroke and its differently split copy stand alone, they're joined into a closed path.
- An exact closed outline that passes some corner twice may hold a copy of itself. That copy is dropped, unless dropping it would leave an open end.

### Joins
- Ends are joined in pairs, and are never moved. A gap of exactly the tolerance is joined, and a segment is never joined to itself.
- Segments that cross or touch away from their ends aren't split or joined. An end that stops on another path, like the stem of a T, is listed as open.
- The straightest pair is joined first. Ties go to the nearer pair, and then to the earlier lines.
- Ends in fine detail are joined before the rest, nearest first and then straightest, so that the knife doesn't jump over a scrap or from side to side. Those are the ends along the two sides of a point, a notch or a neck, and the ones within the tolerance of an end of a tiny scrap, which is one no longer than twice the tolerance. Where the gaps are more than about half as long as such scraps, a curve may come out in pieces.
- A junction of tiny scraps is still joined straightest first, if its three or more ends are within a quarter of the shortest scrap's length of each other. That leaves out ends that meet another exactly, and those beside the sides of a point.
- If a notch or a spike is narrower than the tolerance at its mouth, and no two of its pieces are twins, the mouth is a junction like any other. Both sides are cut, but as a path of their own.
- When a shape is cut as a closed path of its own to keep rule 3, the ends that this frees are joined by the usual rules or listed as open, and other joins stay. If the inner shape is a mesh, or its own ends are too far apart to be joined, the outer one is cut by itself instead.

### Starts and order
- An open path starts at its left end, and a closed one at the leftmost point where the knife enters a segment. But a path that comes back to one of its own ends is turned so that its outermost loop is finished last. An open one may then start at its right end, and a closed one starts just after that loop.
- Unless they have to wait, open and closed paths go together from left to right, with larger ones later. So a shape in a pocket that an outline encloses but doesn't wind around is cut first, unless it reaches as far in all eight directions.
- Of two that reach equally far in all eight directions, the one that covers less goes first. That's measured on 256 level lines, and by their exact areas if those can't tell. A closed path covers all that it winds around, and an open one covers nothing, even if it's an outline with a gap.

### What waits for what
Any bent open path counts as an outline with a gap, and two shapes that share their last segment finish together.
- **In the usual order,** a shape's paths wait for the shapes inside it even if the last would have come late enough anyway, and otherwise keep their order. An outline with a gap waits too, if the shapes inside it have to wait or share a path. But a path that cuts both a frame and a shape in it doesn't wait for another that shares a path with the frame, and a mesh's path doesn't wait for a shape that it lies inside.
- **In a mesh whose lines cross,** a closed path needn't wait for a closed path inside it if either is part of a mesh that runs out across the outer one, or if four shapes cross the outer one.
- **With `--nearest`, a whole path** only waits for what it winds around, and not for a path that follows it without the option. Where they cross, the inner one's start has to be inside too, besides the middles that README.md names. A pocket that it doesn't wind around only counts if it crosses itself at junctions. A closed path leaves the knife at its start, even if it ends with a bridge.
- **With `--nearest`, a path that would close a ring** of a frame or a mesh waits for every open path inside that frame or mesh, or within its reach if the mesh's lines cross. If paths would then wait for each other, all the paths of every frame and mesh on the sheet wait instead, but only for the open paths that precede them without the option.

### DXF
- Only the final millimeters are rounded, and only they have to be within 1 km of zero, along each axis. An arc's center or a control point may be farther.
- Where a rule goes by the earlier line, pieces that share a line go by their order. An INSERT's copies go row by row, and one with 0 rows or columns has one.
- An ARC or ELLIPSE whose two angles are equal is a whole turn. Files round 2π, so it's also one if they're a whole turn apart to within 0.000001 radians, as from 359.99999° to 0.00001°, or if its end is up to 0.0001 radians over a whole turn above its start, or up to 0.000001 below its start. Any other keeps its length, however short, even through 0°.
- A SPLINE that's marked closed, but whose ends are over 0.0001 mm apart, is closed by a straight piece. A smoothed POLYLINE is cut along its fitted vertices, and not its frame.
- A repeated arc, spline or polyline gets the earlier one's pieces at any tolerance, and so does a whole circle or ellipse from another start. But a bulge in a longer polyline keeps its own ends, so if they differ from its original's, it only gets as many pieces. Those go by the rule for doubles, as do a LINE and a closed polyline or spline that starts elsewhere. A curve that's drawn again as another kind, such as an arc as a SPLINE, is cut twice unless the pieces happen to match.
- A polyline with one vertex, a vertex that's repeated and a radius of 0 give `zero-length` discards.
- A curve is malformed if it lacks a coordinate, a radius or an angle, if its own counts are wrong, or if its radius is negative or its ratio isn't positive. So is a VERTEX outside a POLYLINE, and a SPLINE whose knots don't fit or go backward, that has a weight that isn't positive, or that jumps.
- A fault in a skipped entity or an unused block doesn't refuse a drawing. A far point, or the piece that's one too many, is blamed on the line that the piece would have had, and other faults name their own line.
- A group 60 that isn't the number 1 is ignored, as is that group on a VERTEX. An ATTRIB is listed by itself, and is `hidden` if its INSERT is.
- A polyline with no vertex, an INSERT of a block that's empty or in another file, and an entity outside any section or block are `unsupported`. So is a plane that leans by more than one in a billion, but a LINE or a 3D POLYLINE has no plane.
- The names of layers and blocks ignore case. In a name that isn't UTF-8, only A to Z do.
- In a `skip` line, each byte of a type that isn't printable ASCII, or is a space, is shown as `?`.
