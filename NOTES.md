# Notes

## Open questions
- **At a junction, does "straightest" or "inner first" give way?** Today the straightest join wins, and paths are ordered whole. So rule 3 can be broken for a shape that was drawn closed, but is divided among paths or has another stroke joined into it. Some drawings can't keep both rules in any order, such as a hole that's joined to its outline at a notch and has a stub of its own. The alternative is to keep a closed shape closed, and not go straight on there. These are the known cases, and all but the last have open ends listed:
  - A frame whose sides run on past its corners is cut as open paths, which may come before a large shape inside it.
  - A hole with a stroke that leads from its corner out of the frame may be cut after the frame.
  - Where two or more circles touch the inside of another, one of them is finished after it about one time in fifty.
  - A shape that lies between an outline and a hole that's joined to it is cut before both.
- **Should the knife go straight across a very narrow mouth?** If a notch or a spike is narrower than the tolerance at its mouth, and its sides are split so differently that no two pieces are twins, the mouth is a junction like any other. Both sides are cut, but as a path of their own.
- **Is a pocket in an outline inside it?** An outline that touches or crosses itself can enclose a pocket that it doesn't wind around. A shape in that pocket is cut first, unless it also reaches as far as the outline in all eight directions. Then the pocket counts as outside, and whichever covers less goes first.
- **Should a stroke that's drawn twice, but split at different points, count as a double?** Today both are cut. If it stands alone, they're joined at both ends into a closed path, so no open end is listed. Dropping one would need a new reason for a discard, since no one line is its original.
- **Which copy should be kept?** Today it's the earlier of each pair of pieces, so the cut switches between an outline and its near copy. If they're nearly the tolerance apart, that can open a gap that neither had, which is listed. The alternative is to keep one outline whole.
- **Does an outline with a gap count as closed, when a shape inside it reaches as far in all eight directions?** Today it covers nothing and goes first, as a star's frame would if it had a gap. The alternative is to measure it as if the gap were bridged, which could put an open stroke after the outline around it.

## Rules that must always hold
1. Every segment that I send is cut exactly once, or is listed as discarded with a true reason.
2. Ends farther apart than the tolerance are never joined.
3. A closed shape lying inside another is cut before the one around it. The first open question has the exceptions.
4. Of two segments with exactly the same ends, only one is cut, and a curve doesn't lose pieces just because they're tiny.
5. Ends that could be joined aren't left open, and the knife goes as straight as it can through a junction.
6. Every end that's left open is listed.
7. Dropping doubles never opens an outline whose pieces meet exactly, unless it exactly retraces itself or comes within the tolerance of another stroke.
8. Exit code 0 means that the whole plan was written.

## Other rules
- Numbers are rounded to the nearest 0.000001 mm as they're read, and the rules apply to the rounded ones. They may have an exponent, and have to be within 1 km of zero, which keeps the arithmetic exact.
- One bad line refuses the whole file, and the first such line is named.
- Lines end in LF or CR LF. A comment that goes on after a CR is a bad line, since it could hide segments.
- A double is only compared with earlier segments that aren't doubles themselves. It names the earliest of its twins, except that beside a sharp point it names the side that it copies.
- A partial overlap isn't a double. A stroke that's drawn twice, but split at different points, is cut twice.
- An end that stops on another path, like the stem of a T, is listed as open.
- An exact closed outline that passes some corner twice may hold a copy of itself. That copy is dropped, unless dropping it would leave an open end.
- Ends are joined in pairs, and are never moved. A segment is never joined to itself. A gap of exactly the tolerance is joined.
- The straightest pair is joined first. Ties go to the nearer pair, and then to the earlier lines.
- Ends within the tolerance of an end of a tiny scrap (one no longer than twice the tolerance) are joined before the rest, nearest first and then straightest, so that the scrap isn't jumped over. Where the gaps are more than about half as long as such scraps, their order is ambiguous, and a curve may come out in pieces.
- Ends along the two sides of a point, a notch or a neck are joined in the same way, so that the knife doesn't jump from one side to the other.
- A junction of tiny scraps is still joined straightest first, if its three or more ends are within a quarter of the shortest scrap's length of each other. That leaves out ends that meet another exactly, and those beside the sides of a point.
- Segments that cross or touch away from their ends aren't split or joined.
- An open path starts at its left end, and a closed one at the leftmost point where the knife enters a segment.
- But a path that comes back to one of its own ends is turned so that its outermost loop is finished last. An open one may then start at its right end. A closed one starts just after that loop.
- Paths go roughly from left to right, with larger ones later. Open paths are ordered with the closed ones, so an outline with a gap still follows the shapes inside it.
- Of two shapes that reach equally far in all eight directions, the one that covers less goes first. That's measured on 256 level lines, and by their exact areas if those can't tell. A closed path covers all that it winds around. An open one covers nothing, so there it goes first, even if it's an outline with a gap.
- A gap's width is rounded down to 0.000001 mm.
- The SVG uses the input's coordinates as they are, so y points down. It's saved whole or not at all, before the plan is printed, and `--svg` can't name FILE, or the file that standard input is redirected from. It can't tell if that file comes through a pipe, has been partly read already or is open for writing too.
- Nor can `--svg` name the file that standard output is redirected to, even through a link or as /dev/stderr. Only /dev/stdout, /dev/fd/1 and /proc/self/fd/1 print the SVG there, ahead of the plan.
