# Notes

## Open questions
- **Which formats?** SPEC.md names none. The input is text with a segment on each line, in millimeters. The output is a text plan, and an SVG on request.
- **Is a partial overlap a doubled stroke?** Here it isn't. SPEC.md finds things by their endpoints, and uses or discards a segment whole. So a stroke that's drawn twice, but split at different points, is cut twice.
- **Does an end that stops on another path stop a letter from peeling?** It may not, as with the stem of a T. It's listed anyway, since a missed gap costs more than a false alarm.

## Rules that must always hold
1. Every segment that I send is cut exactly once, or is listed as discarded with a true reason.
2. Ends farther apart than the tolerance are never joined.
3. A closed shape lying inside another is cut before the one around it.
4. Of two segments with the same ends, only one is cut, and a curve doesn't lose pieces just because they're tiny.
5. Ends that could be joined aren't left open, and the knife goes as straight as it can through a junction.
6. Every end that's left open is listed.

## Other rules
- Numbers are rounded to the nearest 0.000001 mm as they're read, and the rules apply to the rounded ones. They may have an exponent, and have to be within 1 km of zero, which keeps the arithmetic exact.
- One bad line refuses the whole file, and the first such line is named.
- A segment is a double if both its ends are within the tolerance of those of an earlier one that isn't itself a double, and also within half the shorter one's length. Either direction counts.
- Ends are joined in pairs, and are never moved. A segment is never joined to itself. A gap of exactly the tolerance is joined.
- The straightest pair is joined first. Ties go to the nearer pair, and then to the earlier lines.
- Ends within the tolerance of an end of a tiny scrap (one no longer than twice the tolerance) are joined before the rest, nearest first and then straightest, so that the scrap isn't jumped over. Where the gaps are more than about half as long as such scraps, their order is ambiguous, and a curve may come out in pieces.
- Segments that cross or touch away from their ends aren't split or joined.
- An open path starts at its left end, and a closed one at the leftmost point where the knife enters a segment.
- Paths go roughly from left to right, with larger ones later. Open paths are ordered with the closed ones, so an outline with a gap still follows the shapes inside it.
- Of two shapes that reach equally far in all eight directions, the one that covers less goes first. If either crosses itself, that's measured on 256 level lines, so a difference that falls wholly between those can be missed.
- A gap's width is rounded down to 0.000001 mm.
- The SVG uses the input's coordinates as they are, so y points down. It's saved whole or not at all, before the plan is printed, and `--svg` can't name FILE.
