# Notes

## Open questions about the spec
- **Are single edges requirements?** The spec lists edge pairs and prime paths, but says that testers want their edges covered. When every longer path through an edge is uncoverable, nothing else would exercise it. So edges are requirements too, unless the caller leaves them out.
- **What makes a set of walks short?** We take it to mean few walks first, and then few steps. So one long walk is preferred to two short ones.
- **Is an impossible sequence consecutive?** We take it to be. It can't say "never B at any time after A".
- **May a walk cover a requirement with a detour in the middle?** We take it that it may not.

## Rules that must always hold
1. Every walk that I'm given follows real edges from a start to a finish.
2. No walk that I'm given contains a sequence that I marked impossible.
3. Every requirement is either covered or listed as uncoverable, and never both.
4. A requirement is only called uncoverable if no allowed walk could cover it.
5. A walk covers just what the plan says it does.
6. I can't drop a new walk without losing coverage, counting the walks that I've already run.
7. The lists of edge pairs and prime paths miss none, and have nothing extra.

## Other rules
- The same input always gives the same answer, in the same order.
- An edge, a start or a finish that's given twice counts once. Names are compared exactly, including their case.
- A node that's both a start and a finish may have no edges. It's then a prime path, and a walk of one step.
- An uncoverable prime path isn't replaced by its feasible parts. The edges and edge pairs in them are still covered, if those were asked for.
- Requirements are listed in the order of the criteria in `cover`. A path that meets several stays where it first came.
- Nodes rank in the order in which the edges first mention them, each edge's source before its target. Nodes with no edges come last, in the order of the starts.
- Within a criterion, and in `edge_pairs` and `prime_paths`, paths are in dictionary order by those ranks. A prime path that's a loop is compared without its closing node, and comes before the paths that go on from there. So the edges d>c, e>d, e>e and d>e give the prime paths d>e>d, e>e, e>d>e and e>d>c. Edges and edge pairs are compared whole, even if they're loops, so the edge e>d comes before e>e.
