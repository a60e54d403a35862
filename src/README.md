# A map of the code

## The stages
main.stet reads the options, and plan.stet takes the artwork through the stages between reading and writing. Each stage is a folder, and each file begins by saying what it's for.

| Folder | What it does | Start at |
|-|-|-|
| input/ | Reads a plain list, or a DXF with input/dxf/, onto a sheet. | input.stet |
| joining/ | Drops the doubles, and decides which ends are joined. The *full rules* are in doubles.stet and joins.stet, and shortcuts.stet settles the usual cases without them. | stitching.stet |
| paths/ | Follows the joins to make paths, and lists their open ends. | cuts.stet |
| shapes/ | Where there are junctions, finds the shapes and which lie inside which. | layout.stet |
| ordering/ | Puts the paths in the usual order, with inner shapes first. | order.stet, then turns.stet |
| nearest/ | Reorders them for `--nearest`. | nearest.stet |
| audit/ | Checks the finished plan against the rules in rules.stet. | audit.stet |
| output/ | Writes the plan and the SVG. | listing.stet |

Four more folders serve those stages.

| Folder | What it has |
|-|-|
| geometry/ | Points, lengths and areas, and the grids and trees that search them. |
| sheet/ | The segments as they were read, packed and sorted into tiles. |
| overtaking/ | The proved search for paths that are cut after one around them, which both ordering/ and audit/ call. |
| testing/ | The tests' helpers, and the slow models that the planner is compared with. |

rules.stet, the audit and the slow models judge the planner, so keep them apart from it, however alike they look.

## The words
| Word | Meaning | Type |
|-|-|-|
| scrap | A segment of the input, by its number on the sheet. A DXF's segments are called *pieces* until they're on it. | `Scrap` |
| end | One of a scrap's two ends. An *entry* is the one at which the knife enters it. | `End` |
| stroke | A line as the artist drew it, in any number of scraps. | |
| slack | How far a copy's ends may be from a scrap's: the tolerance, or half its length if that's less. | |
| twins | Two scraps whose ends match within their slack. They're either a stroke and its *double*, or the two *sides* of a sharp point, which meet at its *tip*. | |
| discard | A scrap that isn't cut, and why. | `Discard` |
| junction | A place where three or more ends meet. | |
| tile, bin | A square of the sheet, and a set of tiles that one core handles. | `Tile`, `Bin` |
| run | Scraps that are joined one after another, and are handled as one. | `Run` |
| tangle | *Threads* of runs whose undecided ends reach each other, and are left to the full rules. | `Thread` |
| path | One pass of the knife. The type has another name because Stet's `Path` is a file's. | `Cut`, `MeasuredCut` |
| extent, reach | The smallest octagon around something. Paths are *due* in an order that goes by it. | `Extent` |
| strand | The part of a path between two *nodes*, which are junctions or open ends. Its two ends are its *arms*. | `Strand`, `Arm` |
| shape | What was drawn, whichever paths cut it. It's a *ring*, a *mesh* of rings, or an outline with a gap. A *frame* is a ring that isn't a path of its own. | `Shape` |
| rim, room | The ring around the outside of a mesh, and an area within it. | `Rim` |
| layout | All the shapes, and which lie inside which. | `Layout` |
| turn | A path's place in the order, and where it starts. | `Turn` |
| wait, gate | That one path has to follow another, and a node at which many wait for many. | `Waits` |
| mend | To undo a cut. The search for starts works backward from the finished vinyl. | `Vinyl` |
| closing | New joins that make a shape's outline a path of its own. | `Closing` |
| nest | A shape and what's inside it, as the planner lists them for the audit. | `Nest` |
| fence | A frame or a mesh, with the open paths inside it that `--nearest` has to cut first. | `Fence` |
| contour | A path that's loaded for the proved tests of what it winds around and touches. | `Contour` |
