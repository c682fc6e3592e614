# testwalks
This Stet package plans the testing of an app from a map of its screens or steps. You say which screens link to which, and where a test may start and finish. It gives you a short set of start-to-finish walks that exercises the map's loops as well as its links, and lists whatever no walk can reach. You can mark sequences as impossible, submit the walks that you've already run, and limit how long a walk may take.

## What gets covered
Each screen or step is a *node* of the map, and each link is an *edge*. Take a shop where home links to item and cart, item and cart link to each other, and cart links to paid. You can ask for any of three kinds of path, and by default you get them all:
- An **edge** is one link, such as home > item.
- An **edge pair** is two links in a row, such as home > item > cart. It tests each way out of a screen after each way in.
- A **prime path** visits no node twice, except that it may end where it began, and isn't part of any longer such path. Both home > item > cart > paid and the loop item > cart > item are prime paths. A loop counts once from each of its nodes, so cart > item > cart is another.

Each path that you ask for is a *requirement*. A walk *covers* a requirement if it has those nodes in a row. An *allowed* walk follows your edges from one of your starts to one of your finishes, and has none of your impossible sequences. It may go through a start or a finish on its way.

## Getting a plan
If you have no Stet project yet, make one with `stet new DIR tool empty`. In its folder, add the package with `stet add PATH/TO/THIS/FOLDER local/testwalks`. Then save this program as src/main.stet, and run it with `stet run src/main.stet`. It plans the testing of that shop, where one walk has been run already.

```stet
import local/testwalks { FlowGraph, Options }

fn main() {
  shop = FlowGraph.new(
    [("home", "item"), ("home", "cart"), ("item", "cart"), ("cart", "item"), ("cart", "paid")],
    starts: ["home"],
    finishes: ["paid"],
  )

  plan = shop.plan(Options {
    cover: [:edge_pairs, :prime_paths],
    impossible: [["home", "cart", "paid"]],  // Nobody can pay for an empty cart.
    already_run: [["home", "item", "cart", "paid"]],
  })

  for walk in plan.walks {
    Console.print("Run {walk.steps.join(" > ")}")
    for cover in walk.covers {
      Console.print("  covers {plan.requirements[cover.requirement].join(" > ")}")
    }
  }

  for blocked in plan.uncoverable {
    path = plan.requirements[blocked.requirement]
    Console.print("Can't cover {path.join(" > ")}: {blocked.reason}")
  }
}
```
```text
Run home > cart > item > cart > item > cart > paid
  covers home > cart > item
  covers cart > item > cart
  covers item > cart > item
  covers item > cart > paid
Can't cover home > cart > paid: it contains an impossible sequence
```

Run each of `plan.walks`, and look through `plan.uncoverable`, which can point to a dead end or a mistake in the map. Every requirement is either covered or listed there, and no new walk can be dropped without losing coverage. The plan aims for few walks before few steps, so one of them can be very long unless you set a time limit.

An impossible sequence is a run of consecutive nodes. It can't say "never B at any time after A".

If your map has more than a dozen or so screens, or many links between them, read [Large maps](#large-maps) first, since the prime paths can fill your memory.

## Walks that you've already run
Put these in `already_run`, and what they cover gets no new walk. A submitted walk may stop early, at any node, and be as short as one step. **Submit only the steps that passed,** since all that's in them counts as tested. If the cart crashed in home > item > cart > paid, submit home > item.

A walk that stopped early comes back like a finished one, with its `time` and `covers`. It covers just the requirements that are wholly in its steps, and not one that it had only begun. No new walk carries on from where it stopped: each still goes from a start to a finish.

## Walks that fit the time available
A walk's time is the sum of its steps' times, the first and last included, so with no `times` it's the number of steps. No new walk takes longer than `time_limit`. This program plans the same shop in sittings of ten minutes.

```stet
import local/testwalks { FlowGraph, Options }

fn main() {
  shop = FlowGraph.new(
    [("home", "item"), ("home", "cart"), ("item", "cart"), ("cart", "item"), ("cart", "paid")],
    starts: ["home"],
    finishes: ["paid"],
  )

  plan = shop.plan(Options {
    cover: [:edge_pairs],
    impossible: [["home", "cart", "paid"]],
    times: [("item", 2), ("paid", 5)],  // In minutes. The other screens take 1.
    time_limit: 10,
  })

  for walk in plan.walks {
    Console.print("{walk.time} minutes: {walk.steps.join(" > ")}")
  }

  for blocked in plan.uncoverable {
    path = plan.requirements[blocked.requirement]
    Console.print("Can't cover {path.join(" > ")}: {blocked.reason}")
  }
}
```
```text
9 minutes: home > item > cart > paid
10 minutes: home > cart > item > cart > paid
Can't cover home > cart > paid: it contains an impossible sequence
Can't cover item > cart > item: the quickest walk through it takes 12
```

You can rely on these:
- Every requirement that fits is covered, even if it's part of one that doesn't. One that's too long comes with the least time of any allowed walk that contains it.
- A submitted walk may be over the limit, and all that it covers counts.
- Times alone change no walk. If the plan without a limit would fit, you get that same plan, even where more walks would take less time in all.

## Plans that may surprise you
**Prime paths alone can give no walk.** A prime path that's uncoverable or too long isn't replaced by its feasible parts. Take the edges home > cart, cart > paid and paid > receipt, from home to paid. The one prime path is home > cart > paid > receipt, which has no way to a finish, so there's no walk. Keep `:edges` in `cover`, as it is by default, and you get home > cart > paid.

**A submitted walk can hide a dead end.** It can cover a requirement that no new walk could, such as an edge into a dead end. That one is then not listed as uncoverable. To see all the dead ends, ask for a plan with nothing submitted.

**A limit just under the longest walk can give a very different plan.** Say that a list links to three pages, which each link to done, and that the way back from done to the list goes through ten other screens. From list to done, the edges take one walk of 29 steps, and a limit of 29 gives that same plan. A limit of 28 gives two walks, of 16 steps and of 3.

**A higher limit can give more walks.** Take the edges a > a, b > a, a > b and a > f, from a to f, with b > a > f impossible. For edge pairs, a limit of 9 gives one walk of 9 steps, and a limit of 10 gives two, of 10 steps and of 4.

**A long impossible sequence can cost a walk for each page, where one would do for them all.** Take the edges back > home, home > search and pay > back. For each page x of p, q and r, add home > x, search > x, x > back and x > pay, and mark back > home > x > pay impossible. From home to home, the edges take three walks, with 27 steps in all. Yet one walk of 25 steps covers them, by going home > x > back > home > search > x > pay > back for each page in turn, and ending at home. If you find such a walk yourself and submit it, you get no new one. The cause is that the requirement home > x lies in the middle of an impossible sequence, which is the exception in the next section.

## How short the walks are
Without a time limit, a plan has the fewest walks possible. If the map has no loops, those walks also take the fewest steps. If it has loops, the number of steps is kept low, but isn't always the least, and a small plan can take over twice as many.

With a time limit, the walks needn't be the fewest, or take the least time in all. If the plan without a limit doesn't fit, each walk is filled with the nearest requirements that it still has time for, or with near ones where the nearest would take long to find. That usually works well. A home page with 300 pages and a limit of 41 gets 4,970 walks, where no plan could have fewer than 4,737. A walk can be well short of the limit, if nothing that's left can be added to it, but none has time left to go on with the whole of a later one.

**There's one exception** to the fewest walks, the fewest steps and the rule on time left. Take the first and last nodes off an impossible sequence, as back > home > p > pay leaves home > p. The exception applies if what remains contains a requirement that's still to be covered, and that isn't part of another such requirement. Even then, no new walk can be dropped.

## What's proved, checked and tested
### Proved for every map
- `edge_pairs` and `prime_paths` list each such path once, and nothing else. So does a plan's `requirements`, for the criteria in `cover`.
- If a requirement is called too long, the time that it `needs` is over your limit, and no allowed walk that contains it takes less.
- A requirement is called uncoverable for another reason only if no allowed walk contains it, however long.
- A walk's `time` is the sum of its steps' times.
- A walk's `covers` has just the requirements that are in its steps, each once, at the place where it first begins. That includes a walk that stopped early.
- Every new walk contains a requirement that's in no other new walk, and in none that you submitted. So none can be dropped.
- A plan's `already_run` is the walks that you submitted, in their order.
- `plan` fails with `BadOptions` if, and only if, `impossible`, `already_run`, `times` or `time_limit` breaks its rule in the table of options below.
- No call fails with `TooManyPaths` unless you set `search_limit`.

The proofs are about calls that return. They don't rule out a panic, and say nothing of how much time or memory a call takes. Those about uncoverable requirements build on proofs in Stet's `graph` package.

These proofs pass in this folder. But `stet release` of a program that has added the package searches for them again, and for now gives up on three lemmas about prime paths, so that release fails. `stet run` isn't affected.

### Checked on every call
The code that builds the walks isn't proved. So each plan goes through an audit, which is proved to test the rules below. A plan that broke one would panic, and never be returned.
- Every new walk is allowed, and takes no longer than your limit.
- Each requirement is either in some walk, new or submitted, or listed as uncoverable, and never both. So nothing in a submitted walk's steps is called uncoverable. With the proofs above, it also means that a plan misses nothing that an allowed walk within your limit could cover.

### Only tested
These are tested on small random maps, against a slow, plain model:
- `plan` returns a plan for valid input.
- An uncoverable requirement has the right `reason`. If it's too long, some allowed walk through it takes just the time that it `needs`.
- Times alone change no walk, and neither does a limit that the plan already fits.
- No new walk has time left to go on with the whole of a later one.
- Paths and requirements come in the order that NOTES.md gives.
- `search_limit` is reached just when NOTES.md says.
- Without a time limit, a plan has the fewest walks, and if the map has no loops, the fewest steps. The exception above applies to both, and to the rule on time left.
- Without a time limit, steps are kept low even with loops. Over a fixed set of small maps, the plans take at most 8% more steps in all than the least for that many walks, and none takes twice as many.

Only examples test how many steps the walks take on large maps, how well they're filled under a time limit, which maps `FlowGraph.new` refuses, and the details in a `BadOptions`.

Running time is only tested, on fixed and random maps of thousands of pages. A call that goes past a `search_limit` of a million fails within two seconds. Maps with no loops take seconds, and so do limited plans for sites with slow pages or an archive.

Memory is only tested, on random maps of several hundred pages, and on one of 50,000. A call that goes past `search_limit` takes little. With a time limit or without, a plan takes memory in proportion to its input and its answer, even if some pages have many links.

## Calls, options and results
| Call | What it does |
|-|-|
| `FlowGraph.new(edges, starts, finishes)` | Makes a map of named nodes. It fails with `BadGraph` if there's no start or no finish, or if one of them is in no edge and isn't both. |
| `graph.edge_pairs()` | Lists the edge pairs. |
| `graph.prime_paths(search_limit)` | Lists the prime paths. The limit is optional, and works as it does in `Options`. |
| `graph.plan(options)` | Returns a `Plan`. The options can be left out. It fails with `BadOptions` if one of them isn't as described below. |

| In `Options` | Default | Meaning |
|-|-|-|
| `cover` | All three | Which of `:edges`, `:edge_pairs` and `:prime_paths` are requirements. |
| `impossible` | None | Runs of consecutive nodes that no walk may contain. Each has to be one node, or follow real edges. |
| `already_run` | None | Walks whose requirements need no new walk. Each has to follow real edges from a start, and avoid the impossible sequences. It may stop early. |
| `search_limit` | No limit | How many loop-free paths the search for prime paths may try, before it fails with `TooManyPaths`. |
| `times` | 1 for each node | Pairs of a node and the time that a visit to it takes, from 1 to 1,000,000 in any unit. A node can't be given two different times. |
| `time_limit` | No limit | The longest time that a new walk may take, from 1 up. |

| In `Plan` | Meaning |
|-|-|
| `requirements` | Every path that was asked for, once. The other fields refer to these by index. |
| `walks` | The new walks. Each has its `steps`, its `time`, and `covers`, which gives every `requirement` that's in it and the step that it first begins `at`, counting from 0. |
| `already_run` | The walks that you submitted, with their `time` and `covers`. |
| `uncoverable` | Each `requirement` that no allowed walk contains, or none within the time limit, unless a submitted walk covers it. Its `reason` is the first that applies of `:has_impossible_sequence`, `:no_way_from_a_start`, `:no_way_to_a_finish` and `:too_long(needs)`. |

NOTES.md gives the finer rules, such as the order of the requirements and of the refusals.

## Large maps
The number of prime paths can be exponential: nine screens that all link to each other have a million, and a few more would fill your memory. For a large map, set `search_limit` or leave `:prime_paths` out of `cover`. A call that goes past the limit fails before it has stored any paths, and for a limit of a million, within about a second.

The limit counts paths, and not their steps, so an answer that's within it can still be large. Nothing limits the edge pairs if you leave out prime paths, and a page with 3,000 links in and 3,000 out has nine million. So for a map from someone you don't trust, also make the call inside `tasks.isolated`, with limits on its memory and time.

These figures are from bench/main.stet. A busy machine can take twice as long.

| Map | Requirements | Walks | Time | Memory |
|-|-:|-:|-:|-:|
| 20,000 repeatable steps, edge pairs only | 80,001 | 2 | 0.2 s | 0.1 GB |
| A home page with 100,000 pages, edges only | 200,002 | 1 | 0.3 s | 0.2 GB |
| 16 two-way choices in a row | 65,698 | 65,536 | 0.9 s | 0.6 GB |
| 5,000 pages with 10 links each, edge pairs only | 498,969 | 13 | 1.5 s | 0.5 GB |
| 5,000 pages with 10 links each and no loops, edge pairs only | 450,947 | 4,963 | 4 s | 0.4 GB |
| 24 screens with 3 links each, and some impossible sequences | 587,912 | 11,835 | 15 s | 0.8 GB |
| 9 screens that all link to each other | 1,071,418 | 48,981 | 19 s | 2.1 GB |
| A home page with 300 pages, and a limit of 43 steps | 91,503 | 5,174 | 0.4 s | 0.1 GB |
| A list of 50,000 pages and a long way back, edges only, and a limit of 30 steps | 101,003 | 50,000 | 0.3 s | 0.2 GB |
| 5,000 pages with 10 links each, edge pairs only, and a limit of 50 steps | 498,969 | 16,655 | 4 s | 0.5 GB |
| Such a site where one page in ten takes ten minutes, and a limit of an hour | 499,208 | 15,217 | 8 s | 0.5 GB |
| Such a site with an archive of 500 pages, and a limit of 2,000 steps | 505,719 | 1,089 | 8 s | 0.5 GB |

Large times or a large limit cost nothing in themselves, and a limited plan doesn't pay in memory for the plan that you'd get without the limit.

### Maps that are still slow
- **Times of every size, with a limit.** The edge pairs of the site of 5,000 pages take 40 s if its pages' times are spread evenly over each power of ten from 1 to a million.
- **A long corridor on a large site, without a limit.** That site takes 12 s with its archive, 20 s with a wizard of 1,000 steps, and about a minute with one of 3,000. A limit mostly avoids that, unless there's a requirement in the middle of an impossible sequence.
- **Much larger sites, with a limit.** With 20,000 pages and two million edge pairs, slow pages or an archive of 1,000 take about 70 s and 1.9 GB.
- **Very large or deep maps with no loops.** The edge pairs of 20,000 pages with 10 links each take about 25 s. So do those of 50,000 pages with 4 short links each, or of a one-way grid of 500 by 500.
- **Many prime paths.** Half a million of them, on 23 screens, take 20 to 40 s and 1.7 GB with a limit.
- **A plan with very many steps.** Each step takes about 100 bytes. Few walks come first, so if the list of 50,000 pages has time for its way back of 1,000 steps, every walk takes it. That's 25 million steps and 2.8 GB. Mark the way back impossible if you don't want it.

## Changing the package
engine/README.md says how the files lead from a map to a plan. A change has to pass `stet prove --thorough`, and then `stet test --thorough --scripts`. The two programs above are in demo/, with tests of what they print.
