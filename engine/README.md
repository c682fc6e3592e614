# From a graph to a plan
This page is for someone who's changing the package. The engine works on numbered nodes, and the files in the folder above go between those and the caller's names. Start with `FlowGraph.plan` in planning.stet, whose claims are the promises, and then `FlowGraph.draft` in drafting.stet, which takes steps 2 to 5.

## The steps
1. **Check the options** (../options.stet).
2. **List the requirements** (../listing.stet).
3. **Track them.** A tracker follows a walk, and knows which requirements and impossible sequences it has just completed. Its states make a maze, whose routes are just the allowed walks.
4. **Survey them,** to find which are already covered, which can't be, and which are left as goals.
5. **Build walks through the goals,** with a second tracker for those alone. Touring makes the fewest walks. If those don't fit the time limit, packing makes others.
6. **Drop the spare walks** (../pruning.stet).
7. **Audit the plan** (../audit.stet), since step 5 isn't proved.

## The files
| Step | File | Its job |
|-|-|-|
| All | links.stet | Holds the graph, by numbers. |
| All | sequences.stet | Defines terms for claims, such as `contains`. |
| 1, 7 | bans.stet | Finds an impossible sequence in a walk, by names. It shares nothing with the tracker, so that it can judge the tracker's walks. |
| 2 | paths.stet | Lists the edges and the edge pairs. |
| 2 | primes.stet | Lists the prime paths, and enforces `search_limit`. |
| 3 | tracker.stet | Follows a walk, by a trie and its marks. |
| 3 | trie.stet | Holds the tracker's states and moves. |
| 3 | rows.stet | Lets states share their long rows of moves. |
| 3 | marks.stet | Says which paths and impossible sequences end at each state. |
| 3 | endings.stet | Defines terms and lemmas for the trie and its marks. |
| 3 | maze.stet | Finds the states that an allowed walk can go through. |
| 3 | timing.stet | Finds the quickest walk through each state. |
| 4 | survey.stet | Finds the obstacles, the least times, the goals and what a walk covers. |
| 5 | building.stet | Watches the time limit, and chooses between touring and packing. |
| 5 | checklist.stet | Keeps track of the goals that are left. |
| 5 | forks.stet | Groups the states that have the same moves. |
| 5, touring | outline.stet | Decides how many walks there are, and which regions each goes through, by a cheapest flow. |
| 5, touring | threading.stet | Splits that flow into one outline for each walk. |
| 5, touring | tour.stet | Follows each outline, and tours its regions. |
| 5, touring | compass.stet | Finds the goal that's the fewest steps away. |
| 5, packing | packing.stet | Grows each walk at both ends, until it has no time for another goal. |
| 5, packing | scout.stet | Finds a near goal that there's still time for. |
| 5, packing | move_table.stet | Holds the scout's moves. |
| 5, packing | bounds.stet | Raises the scout's bounds as the goals run out. |

The lemmas for primes.stet, trie.stet and timing.stet are in proofs/.

## The words
| Word | Meaning |
|-|-|
| Goal | A requirement that still needs a new walk, and isn't part of another that does. |
| State | A node, along with as much of the way there as could still matter. |
| Junction | A state of the maze that's at no node. It stands for half of a long row of moves. |
| Region | States that all lead to each other. A walk that leaves one can't come back. |
| Fork | The moves that some states have in common. |
| Pipe | An edge of the flow. Each unit that goes through it is a walk. |
| Outline | The stops that one walk makes. At some of them it tours a region, and covers the goals there. |
| Leg | A stretch of a walk: some stops in a row, a route to a goal, or the way out of a region. |
| Spare | Said of a walk that can be dropped without losing coverage. |
