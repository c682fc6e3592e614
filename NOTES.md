# Notes

## Rules that must always hold
These hold with a time limit or without.

1. Every new walk follows real edges from a start to a finish. One that I submit may stop early.
2. No walk that I'm given contains a sequence that I marked impossible.
3. Every requirement is either covered or listed as uncoverable, and never both.
4. A requirement is only called too long if no allowed walk within my time limit contains it, and the time that it's said to need is exactly the least. It's only called uncoverable for another reason if no allowed walk could cover it.
5. A walk covers just what the plan says it does. One that stopped early gets credit for just what's wholly in its steps.
6. I can't drop a new walk without losing coverage, counting the walks that I've already run.
7. The lists of edge pairs and prime paths miss none, and have nothing extra.
8. A call that goes past my `search_limit` tells me so promptly, and without filling my memory first.
9. A page with many links doesn't make a small plan take a lot of memory.
10. No new walk takes longer than my time limit.
11. A time limit doesn't turn a plan of seconds into one of minutes, and neither running time nor memory grows with the size of my times or my limit.
12. A map with no loops gets the fewest walks and steps, wherever README.md promises that.

## Other rules
- An edge, a start, a finish or a node's time that's given twice counts once.
- Names are compared exactly, including their case and their spaces. A name may be empty.
- A node with no edges, which has to be both a start and a finish, is a prime path, and a walk of one step.
- `search_limit` counts each loop-free path once, single nodes included. It leaves out a path that goes where it couldn't come back from before it has been through every node that links to its first, since that leads to no prime path.
- Options are refused in this order, and all before `TooManyPaths`:
  1. The impossible sequences.
  2. The submitted walks. One is refused for the first of these that applies: it's empty, it has an unknown node, it leaves the edges, it doesn't begin at a start, or it has an impossible sequence.
  3. The times. An entry is checked for its name, then its range, and then against the earlier entries.
  4. The time limit.
- The same input always gives the same answer, in the same order.
  - Requirements are listed in the order of the criteria in `cover`. A path that meets several stays where it first came.
  - Nodes rank in the order in which the edges first mention them, each edge's source before its target. Nodes with no edges come last, in the order of the starts.
  - Within a criterion, and in `edge_pairs` and `prime_paths`, paths are in dictionary order by those ranks. A prime path that's a loop is compared without its closing node, and comes before the paths that go on from there. So the edges d>c, e>d, e>e and d>e give the prime paths d>e>d, e>e, e>d>e and e>d>c. Edges and edge pairs are compared whole, even if they're loops, so the edge e>d comes before e>e.
