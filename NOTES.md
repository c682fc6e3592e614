# Notes

## Open questions about the spec
- **Are single edges requirements?** The spec lists edge pairs and prime paths, but says that testers want their edges covered. When every longer path through an edge is uncoverable, nothing else would exercise it. So edges are requirements too, unless the caller leaves them out.
- **What makes a set of walks short?** We take it to mean few walks first, and then few steps. So one long walk is preferred to two short ones.
- **Is an impossible sequence consecutive?** We take it to be. It can't say "never B at any time after A".
- **May a walk cover a requirement with a detour in the middle?** We take it that it may not.
- **Should an uncoverable prime path be replaced by its feasible parts?** We take it that it shouldn't, though the edges and edge pairs in it are still covered if those were asked for. So with prime paths alone, home>cart>paid>receipt with the finish at paid gets no walk at all, and its one prime path is listed as uncoverable.
- **Is it enough that no walk is spare, where fewer would do?** We take it to be, in the one case that README.md names. With the edges a>a, a>b and b>b, and a>a>b>b>b impossible, the edges get two walks, though a>a>b>b alone would do.
- **Should anything limit the size of an answer?** Only `search_limit` does, and it counts the paths that the search for prime paths tries. It doesn't count their steps, and does nothing if `cover` leaves them out.

## Rules that must always hold
1. Every walk that I'm given follows real edges from a start to a finish.
2. No walk that I'm given contains a sequence that I marked impossible.
3. Every requirement is either covered or listed as uncoverable, and never both.
4. A requirement is only called uncoverable if no allowed walk could cover it.
5. A walk covers just what the plan says it does.
6. I can't drop a new walk without losing coverage, counting the walks that I've already run.
7. The lists of edge pairs and prime paths miss none, and have nothing extra.
8. A call that goes past my `search_limit` tells me so without filling my memory first.
9. A page with many links doesn't make a small plan take a lot of memory.

## Other rules
- The same input always gives the same answer, in the same order.
- An edge, a start or a finish that's given twice counts once. Names are compared exactly, including their case.
- A node that's both a start and a finish may have no edges. It's then a prime path, and a walk of one step.
- Requirements are listed in the order of the criteria in `cover`. A path that meets several stays where it first came.
- Nodes rank in the order in which the edges first mention them, each edge's source before its target. Nodes with no edges come last, in the order of the starts.
- Within a criterion, and in `edge_pairs` and `prime_paths`, paths are in dictionary order by those ranks. A prime path that's a loop is compared without its closing node, and comes before the paths that go on from there. So the edges d>c, e>d, e>e and d>e give the prime paths d>e>d, e>e, e>d>e and e>d>c. Edges and edge pairs are compared whole, even if they're loops, so the edge e>d comes before e>e.
