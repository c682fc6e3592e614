# testwalks
A Stet package for testers who have a map of screens or steps. It lists the map's edge pairs and prime paths, and joins them by their overlaps into a short set of start-to-finish walks that covers every feasible one. You can mark sequences as impossible, submit the walks that you've already run, even if they stopped early, and limit how long a walk may take.

Add it to your project with `stet add PATH/TO/THIS/FOLDER local/testwalks`. This program is also in demo/main.stet:

```stet
import local/testwalks { FlowGraph, Options }

fn main() {
  shop = FlowGraph.new(
    [("home", "item"), ("home", "cart"), ("item", "cart"), ("cart", "item"), ("cart", "paid")],
    starts: ["home"],
    finishes: ["paid"],
  )

  plan = shop.plan(Options {
    cover: [:edge_pairs, :prime_paths],
    impossible: [["home", "cart", "paid"]],  // Nobody can pay for an empty cart.
    already_run: [["home", "item", "cart", "paid"]],
  })

  for walk in plan.walks {
    Console.print("Run {walk.steps.join(" > ")}")
    for cover in walk.covers {
      Console.print("  covers {plan.requirements[cover.requirement].join(" > ")}")
    }
  }

  for blocked in plan.uncoverable {
    path = plan.requirements[blocked.requirement]
    Console.print("Can't cover {path.join(" > ")}: {blocked.reason}")
  }
}
```
```text
Run home > cart > item > cart > item > cart > paid
  covers home > cart > item
  covers cart > item > cart
  covers item > cart > item
  covers item > cart > paid
Can't cover home > cart > paid: it contains an impossible sequence
```

## Calls
| Call | What it does |
|-|-|
| `FlowGraph.new(edges, starts, finishes)` | Makes a graph of named nodes. It fails with `BadGraph` if there's no start or no finish, or if one of them is in no edge and isn't both. |
| `graph.edge_pairs()` | Lists the paths of two edges. |
| `graph.prime_paths(search_limit)` | Lists the loop-free paths and simple loops that aren't part of any longer one. A loop is listed once from each of its nodes. The limit is optional. |
| `graph.plan(options)` | Returns a `Plan`. The options can be left out. It fails with `BadOptions` if one of them isn't as described below. |

| In `Options` | Default | Meaning |
|-|-|-|
| `cover` | All three | Which of `:edges`, `:edge_pairs` and `:prime_paths` are requirements. |
| `impossible` | None | Runs of consecutive nodes that no walk may contain. Each has to be one node, or follow real edges. |
| `already_run` | None | Walks whose requirements need no new walk. Each has to follow real edges from a start, and avoid the impossible sequences. It may stop early. |
| `search_limit` | No limit | How many loop-free paths the search for prime paths may try, before it fails with `TooManyPaths`. |
| `times` | 1 for each node | Pairs of a node and the time that a visit to it takes, from 1 to 1,000,000 in any unit. A node can't be given two different times. |
| `time_limit` | No limit | The longest time that a new walk may take, from 1 up. |

| In `Plan` | Meaning |
|-|-|
| `requirements` | Every path that was asked for, once. The other fields refer to these by index. |
| `walks` | The new walks. Each has its `steps`, its `time`, and `covers`, which gives every `requirement` that's in it and the step that it first begins `at`, counting from 0. |
| `already_run` | The walks that you submitted, with their `time` and `covers`. |
| `uncoverable` | Each `requirement` that no allowed walk contains, or none within the time limit, unless a submitted walk covers it. Its `reason` is the first that applies of `:has_impossible_sequence`, `:no_way_from_a_start`, `:no_way_to_a_finish` and `:too_long(needs)`. |

A walk covers a requirement if it has those nodes in a row. It may go through a start or a finish on its way. An impossible sequence is in a row too, so it can't say "never B at any time after A".

A prime path that's uncoverable or too long isn't replaced by its feasible parts. So with prime paths alone, home > cart > paid > receipt with the finish at paid gets no walk at all.

Without a time limit, the plan aims for few walks first, so one of them can be very long. It uses the fewest walks possible, unless the middle of an impossible sequence, without its first and last nodes, has a whole requirement that's still to be covered and isn't part of another such requirement. Even then, none is spare. If the graph has no loops, those walks also take the fewest steps, with the same exception. Otherwise the number of steps is kept low, but isn't always the least, and a small plan can take over twice as many.

## Walks that stopped early
A submitted walk may stop early, at any node, and be as short as one step. **Submit only the steps that passed,** since all that's in them counts as tested. If the cart crashed in home > item > cart > paid, submit home > item.

It comes back like a finished walk, with its `time` and `covers`. It covers just the requirements that are wholly in its steps, and not one that it had only begun. No new walk carries on from where it stopped: each still goes from a start to a finish.

It can cover a requirement that no new walk could, such as an edge into a dead end. That one is then not listed as uncoverable. To see all the dead ends, ask for a plan with nothing submitted.

## Walks that fit the time available
A walk's time is the sum of its steps' times, the first and last included, so with no `times` it's the number of steps. No new walk takes longer than `time_limit`. This is the same shop in sittings of ten minutes, from demo/limited.stet:

```stet
plan = shop.plan(Options {
  cover: [:edge_pairs],
  impossible: [["home", "cart", "paid"]],
  times: [("item", 2), ("paid", 5)],  // In minutes. The other screens take 1.
  time_limit: 10,
})

for walk in plan.walks { Console.print("{walk.time} minutes: {walk.steps.join(" > ")}") }
for blocked in plan.uncoverable {
  path = plan.requirements[blocked.requirement]
  Console.print("Can't cover {path.join(" > ")}: {blocked.reason}")
}
```
```text
9 minutes: home > item > cart > paid
10 minutes: home > cart > item > cart > paid
Can't cover home > cart > paid: it contains an impossible sequence
Can't cover item > cart > item: the quickest walk through it takes 12
```

What's promised:
- Every requirement that fits is covered, even if it's part of one that doesn't. One that's too long comes with the least time of any allowed walk that contains it.
- A submitted walk may be over the limit, and all that it covers counts.
- Times alone change no walk. If the plan without a limit would fit, you get that same plan, even where more walks would take less time in all.
- No new walk is spare. None has time left to go on with the whole of a later one, apart from the exception above.

What isn't: the walks needn't be the fewest, or take the least time in all, and a higher limit can give more of them. Each is filled with the nearest requirements that it still has time for, or with near ones where the nearest would take long to find. That usually works well. A home page with 300 pages and a limit of 41 gets 4,970 walks, where no plan could have fewer than 4,737. But a walk can be well short of the limit, if nothing that's left can be added to it.

## Large graphs
The number of prime paths can be exponential: nine screens that all link to each other have a million, and a few more would fill your memory. For a large map, set `search_limit` or leave `:prime_paths` out of `cover`. A call that goes past the limit fails before it has stored any paths, and for a limit of a million, within about a second.

The limit counts paths, and not their steps, so an answer that's within it can still be large. Nothing limits the edge pairs if you leave out prime paths, and a page with 3,000 links in and 3,000 out has nine million. So for a map from someone you don't trust, also make the call inside `tasks.isolated`, with limits on its memory and time.

These are from bench/main.stet. A busy machine can take twice as long.

| Graph | Requirements | Walks | Time | Memory |
|-|-:|-:|-:|-:|
| 20,000 repeatable steps, edge pairs only | 80,001 | 2 | 0.2 s | 0.1 GB |
| A home page with 100,000 pages, edges only | 200,002 | 1 | 0.3 s | 0.2 GB |
| 16 two-way choices in a row | 65,698 | 65,536 | 0.9 s | 0.6 GB |
| 5,000 pages with 10 links each, edge pairs only | 498,969 | 13 | 1.5 s | 0.5 GB |
| 5,000 pages with 10 links each and no loops, edge pairs only | 450,947 | 4,963 | 4 s | 0.4 GB |
| 24 screens with 3 links each, and some impossible sequences | 587,912 | 11,835 | 15 s | 0.8 GB |
| 9 screens that all link to each other | 1,071,418 | 48,981 | 19 s | 2.1 GB |
| A home page with 300 pages, and a limit of 43 steps | 91,503 | 5,174 | 0.4 s | 0.1 GB |
| A list of 50,000 pages and a long way back, edges only, and a limit of 30 steps | 101,003 | 50,000 | 0.3 s | 0.2 GB |
| 5,000 pages with 10 links each, edge pairs only, and a limit of 50 steps | 498,969 | 16,655 | 4 s | 0.5 GB |
| Such a site where one page in ten takes ten minutes, and a limit of an hour | 499,208 | 15,217 | 8 s | 0.5 GB |
| Such a site with an archive of 500 pages, and a limit of 2,000 steps | 505,719 | 1,089 | 8 s | 0.5 GB |

Large times or a large limit cost nothing in themselves, and a limited plan doesn't pay in memory for the plan that you'd get without the limit.

### Maps that are still slow
- **Times of every size, with a limit.** The edge pairs of that site take 40 s if its pages' times are spread evenly over each power of ten from 1 to a million.
- **A long corridor on a large site, without a limit.** That site takes 12 s with its archive, 20 s with a wizard of 1,000 steps, and about a minute with one of 3,000. A limit mostly avoids that, unless there's a requirement in the middle of an impossible sequence.
- **Much larger sites, with a limit.** With 20,000 pages and two million edge pairs, slow pages or an archive of 1,000 take about 70 s and 1.9 GB.
- **Very large or deep maps with no loops.** The edge pairs of 20,000 pages with 10 links each take about 25 s. So do those of 50,000 pages with 4 short links each, or of a one-way grid of 500 by 500.
- **Many prime paths.** Half a million, on 23 screens, take 20 to 40 s and 1.7 GB with a limit.
- **A plan with very many steps,** which takes about 100 bytes for each. Few walks come first, so if the list of 50,000 pages has time for its way back of 1,000 steps, every walk takes it. That's 25 million steps and 2.8 GB. Mark the way back impossible if you don't want it.

## What's proved, checked and tested
An *allowed* walk follows your edges from one of your starts to one of your finishes, and has none of your impossible sequences.

**Proved,** for every graph:
- `edge_pairs` and `prime_paths` list each such path once, and nothing else. So does a plan's `requirements`, for the criteria in `cover`.
- If a requirement is called too long, the time that it `needs` is over your limit, and no allowed walk that contains it takes less.
- A requirement is called uncoverable for another reason only if no allowed walk contains it, however long.
- A walk's `time` is the sum of its steps' times.
- A walk's `covers` has just the requirements that are in its steps, each once, at the place where it first begins. That includes a walk that stopped early.
- Every new walk contains a requirement that's in no other new walk, and in none that you submitted. So none can be dropped.
- A plan's `already_run` is the walks that you submitted, in their order.
- `plan` fails with `BadOptions` if, and only if, `impossible`, `already_run`, `times` or `time_limit` breaks its rule in the table of options.
- No call fails with `TooManyPaths` unless you set `search_limit`.

**Checked on every call,** by an audit that's proved to test these rules. The code that builds the walks isn't proved, so a plan that broke one would panic, and never be returned.
- Every new walk is allowed, and takes no longer than your limit.
- Each requirement is either in some walk, new or submitted, or listed as uncoverable, and never both. So nothing in a submitted walk's steps is called uncoverable. With the proofs above, it also means that a plan misses nothing that an allowed walk within your limit could cover.

**Where the proofs stop:** They're about calls that return. They don't rule out a panic, and say nothing of how much time or memory a call takes. Those about uncoverable requirements build on proofs in Stet's `graph` package.

**Only tested,** against a slow, plain model on small random graphs:
- `plan` returns a plan for valid input.
- An uncoverable requirement has the right `reason`. If it's too long, some allowed walk through it takes just the time that it `needs`.
- Times alone change no walk, and neither does a limit that the plan already fits.
- No new walk has time left to go on with the whole of a later one.
- Paths and requirements come in the order that NOTES.md gives.
- `search_limit` is reached just when NOTES.md says.
- Without a time limit, a plan has the fewest walks, and if the graph has no loops, the fewest steps. The exception under Calls applies to both, and to the rule on time left.
- Without a time limit, steps are kept low even with loops. Over a fixed set of small graphs, the plans take at most 8% more steps in all than the least for that many walks, and none takes twice as many.

**Only tested by examples:** How many steps the walks take on large graphs, how well they're filled under a time limit, which graphs `FlowGraph.new` refuses, and the details in a `BadOptions`.

**Time is only tested,** on fixed and random maps of thousands of pages. A call that goes past a `search_limit` of a million fails within two seconds. Maps with no loops take seconds, and so do limited plans for sites with slow pages or an archive.

**Memory is only tested,** on random maps of several hundred pages, and on one of 50,000. A call that goes past `search_limit` takes little. With a time limit or without, a plan takes memory in proportion to its input and its answer, even if some pages have many links.
