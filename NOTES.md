# Notes

## Open questions
- **Which formats?** SPEC.md names none. The input is text with a segment on each line, in millimeters. The output is a text plan, and an SVG on request.
- **Is a partial overlap a doubled stroke?** Here it isn't. SPEC.md finds things by their endpoints, and uses or discards a segment whole. So a stroke that's drawn twice, but split at different points, is cut twice.
- **Does an end that stops on another path stop a letter from peeling?** It may not, as with the stem of a T. It's listed anyway, since a missed gap costs more than a false alarm.

## Rules that must always hold
1. Every segment that I send is cut exactly once, or is listed as discarded with a true reason.
2. Ends farther apart than the tolerance are never joined.
3. A closed shape lying inside another is cut before the one around it.
4. No stroke is cut twice, and a curve doesn't lose pieces just because they're tiny.
5. Ends that could be joined aren't left open, and the knife goes as straight as it can through a junction.
6. Every end that's left open is listed.
