# testwalks
A Stet package for testers who have a map of screens or steps. It lists the map's edge pairs and prime paths, and joins them by their overlaps into a short set of start-to-finish walks that covers every feasible one. You can mark sequences as impossible, and submit the walks that you've already run.

Add it to your project with `stet add PATH/TO/THIS/FOLDER local/testwalks`. This program is also in demo/main.stet:

```stet
import local/testwalks { FlowGraph, Options }

fn main() {
  shop = FlowGraph.new(
    [("home", "item"), ("home", "cart"), ("item", "cart"), ("cart", "item"), ("cart", "paid")],
    starts: ["home"],
    finishes: ["paid"],
  )

  plan = shop.plan(Options {
    cover: [:edge_pairs, :prime_paths],
    impossible: [["home", "cart", "paid"]],  // Nobody can pay for an empty cart.
    already_run: [["home", "item", "cart", "paid"]],
  })

  for walk in plan.walks {
    Console.print("Run {walk.steps.join(" > ")}")
    for cover in walk.covers {
      Console.print("  covers {plan.requirements[cover.requirement].join(" > ")}")
    }
  }

  for blocked in plan.uncoverable {
    path = plan.requirements[blocked.requirement]
    Console.print("Can't cover {path.join(" > ")}: {blocked.reason}")
  }
}
```
```text
Run home > cart > item > cart > item > cart > paid
  covers home > cart > item
  covers cart > item > cart
  covers item > cart > item
  covers item > cart > paid
Can't cover home > cart > paid: it contains an impossible sequence
```

## Calls
| Call | What it does |
|-|-|
| `FlowGraph.new(edges, starts, finishes)` | Makes a graph of named nodes. It fails with `BadGraph` if there's no start or no finish, or if one of them is in no edge and isn't both. |
| `graph.edge_pairs()` | Lists the paths of two edges. |
| `graph.prime_paths(search_limit)` | Lists the loop-free paths and simple loops that aren't part of any longer one. A loop is listed once from each of its nodes. The limit is optional. |
| `graph.plan(options)` | Returns a `Plan`. The options can be left out. It fails with `BadOptions` if one of their sequences isn't as described below. |

| In `Options` | Default | Meaning |
|-|-|-|
| `cover` | All three | Which of `:edges`, `:edge_pairs` and `:prime_paths` are requirements. |
| `impossible` | None | Runs of consecutive nodes that no walk may contain. Each has to be one node, or follow real edges. |
| `already_run` | None | Walks whose requirements need no new walk. Each has to follow real edges from a start to a finish, and avoid the impossible sequences. |
| `search_limit` | No limit | How many loop-free paths the search for prime paths may try, before it fails with `TooManyPaths`. |

| In `Plan` | Meaning |
|-|-|
| `requirements` | Every path that was asked for, once. The other fields refer to these by index. |
| `walks` | The new walks. Each has its `steps`, and `covers`, which gives every `requirement` that's in it and the step that it first begins `at`, counting from 0. |
| `already_run` | The walks that you submitted, with their `covers`. |
| `uncoverable` | Each `requirement` that no allowed walk contains. Its `reason` is `:has_impossible_sequence`, `:no_way_from_a_start` or `:no_way_to_a_finish`. |

A walk covers a requirement if it has those nodes in a row. It may go through a start or a finish on its way.

The plan aims for few walks first, so one of them can be very long. It uses the fewest walks possible, unless an impossible sequence contains a whole requirement that's still to be covered and isn't part of another such requirement. Even then, none is spare. The number of steps is kept low, but isn't always the least.

## Large graphs
The number of prime paths can be exponential: nine screens that all link to each other have a million, and a few more would fill your memory. For a large map, or one from someone you don't trust, set `search_limit` or leave `:prime_paths` out of `cover`. These times are from bench/main.stet:

| Graph | Requirements | Walks | Time | Memory |
|-|-:|-:|-:|-:|
| 20,000 repeatable steps, edge pairs only | 80,001 | 2 | 0.1 s | 0.1 GB |
| 16 two-way choices in a row | 65,698 | 65,536 | 0.9 s | 0.5 GB |
| 5,000 pages with 10 links each, edge pairs only | 498,969 | 13 | 2.5 s | 0.6 GB |
| 24 screens with 3 links each, and some impossible sequences | 587,912 | 11,835 | 21 s | 0.7 GB |
| 9 screens that all link to each other | 1,071,418 | 48,981 | 29 s | 2.4 GB |

## What's proved, checked and tested
**Proved:** Every new walk's `covers` has a requirement that isn't in the `covers` of any other walk, new or already run. Dropping the spare walks loses nothing that they listed. That a walk's `covers` leaves nothing out is only tested.

**Checked on every call,** by an audit that's proved to test exactly these rules. A plan that broke one would panic, and never be returned.
- Every new walk follows your edges from one of your starts to one of your finishes, and has none of your impossible sequences.
- Every requirement in a walk's `covers` is in its steps, at the place that it says.
- Each of the plan's requirements is either in some walk's `covers` or listed as uncoverable, and never both.

**Only tested,** against a slow, plain model on small random graphs:
- The lists of edges, edge pairs and prime paths are exact.
- A requirement is called uncoverable only if no allowed walk contains it, and its reason is right.
- `plan` returns a plan for valid input, with as few walks as is said above.

Which inputs are refused, and how many steps the walks take, are only tested by examples.
