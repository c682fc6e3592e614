// Plans the testing of a small shop, where one walk has been run already.

import testwalks { FlowGraph, Options }

fn main() {
  shop = FlowGraph.new(
    [("home", "item"), ("home", "cart"), ("item", "cart"), ("cart", "item"), ("cart", "paid")],
    starts: ["home"],
    finishes: ["paid"],
  )

  plan = shop.plan(Options {
    cover: [:edge_pairs, :prime_paths],
    impossible: [["home", "cart", "paid"]],  // Nobody can pay for an empty cart.
    already_run: [["home", "item", "cart", "paid"]],
  })

  for walk in plan.walks {
    Console.print("Run {walk.steps.join(" > ")}")
    for cover in walk.covers {
      Console.print("  covers {plan.requirements[cover.requirement].join(" > ")}")
    }
  }

  for blocked in plan.uncoverable {
    path = plan.requirements[blocked.requirement]
    Console.print("Can't cover {path.join(" > ")}: {blocked.reason}")
  }
}
