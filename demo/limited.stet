// Plans the testing of a small shop, in sittings of ten minutes.

import testwalks { FlowGraph, Options }

fn main() {
  shop = FlowGraph.new(
    [("home", "item"), ("home", "cart"), ("item", "cart"), ("cart", "item"), ("cart", "paid")],
    starts: ["home"],
    finishes: ["paid"],
  )

  plan = shop.plan(Options {
    cover: [:edge_pairs],
    impossible: [["home", "cart", "paid"]],
    times: [("item", 2), ("paid", 5)],  // In minutes. The other screens take 1.
    time_limit: 10,
  })

  for walk in plan.walks {
    Console.print("{walk.time} minutes: {walk.steps.join(" > ")}")
  }

  for blocked in plan.uncoverable {
    path = plan.requirements[blocked.requirement]
    Console.print("Can't cover {path.join(" > ")}: {blocked.reason}")
  }
}
