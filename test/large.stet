// Plans large graphs, and checks how many walks and steps they take.

import testwalks { FlowGraph, Options, Plan, Steps }
import ./checks { check_at_most, check_count, plan_within, step_count }
import ./maps

// Each way through a row of two-way choices is a prime path, and needs a walk of its own. One
// impossible sequence rules out a quarter of them.
fn row_of_choices() {
  options = Options { cover: [:prime_paths], impossible: [["left 3", "join 4", "left 4"]] }
  plan = FlowGraph.new(maps.choices(15), ["join 0"], ["join 15"]).plan(options)
  check_count("walks", plan.walks.size, 24_576)
  check_count("uncoverable", plan.uncoverable.size, 8_192)
}

// If every screen links to every screen, itself included, then one walk covers all the edge pairs.
fn fully_linked() {
  plan = FlowGraph.new(maps.fully_linked(40), ["0"], ["39"]).plan(Options { cover: [:edge_pairs] })
  check_count("walks", plan.walks.size, 1)
  check_count("covers", plan.walks[0].covers.size, 64_000)

  // A step completes at most one pair, so this allows 5% more steps than any walk would need.
  check_at_most("steps", step_count(plan), 67_200)
}

// One walk has to take each step once, and another has to take each three times in a row.
fn repeatable_steps() {
  edges = maps.repeatable_steps(2_000) + [("2000", "2000")]
  plan = FlowGraph.new(edges, ["0"], ["2000"]).plan()
  check_count("walks", plan.walks.size, 2)
  check_count("steps", step_count(plan), 4 * 2_001)
}

// The loops from all 300 nodes overlap in 600 steps, and the last of them ends at the finish.
fn ring() {
  plan = FlowGraph.new(maps.ring(300), ["0"], ["299"]).plan()
  check_count("walks", plan.walks.size, 1)
  check_count("steps", step_count(plan), 600)
}

fn screens(count: Int, random_links: Int = 2) -> FlowGraph {
  FlowGraph.new(maps.screens(count, random_links), ["0"], ["{count - 1}"])
}

// Nobody knows the least for these, so each limit is 3% over what the plan takes today.
fn tangled_screens() {
  check_at_most("steps", step_count(screens(2_000).plan(Options { cover: [:edge_pairs] })), 33_200)
  app = screens(16)
  check_at_most("steps", step_count(app.plan()), 61_300)
  impossible = maps.every_25th_pair(app)
  check_at_most("steps", step_count(app.plan(Options { impossible })), 45_100)
}

// Each way through seven screens that all link to each other is a prime path from the start, and
// needs a walk of its own. Only one of those tours the screens, and the rest take their quickest
// way out. The limit is 3% over what the plan takes today.
fn many_walks_through_a_tangle() {
  ends: maps.Edges = [("start", "0"), ("6", "finish")]
  plan = FlowGraph.new(ends + maps.fully_linked(7), ["start"], ["finish"]).plan()
  check_count("walks", plan.walks.size, 927)
  check_at_most("steps", step_count(plan), 28_600)
}

// One walk visits each page once, and goes home after each. Forbidding it to go straight back to
// the same page costs nothing.
fn hub() {
  graph = FlowGraph.new(maps.hub(50_000), ["home"], ["home"])
  impossible: List<Steps> = List.filled_by(50_000, page => ["{page}", "home", "{page}"])
  plan = graph.plan(Options { cover: [:edges], impossible })
  check_count("walks", plan.walks.size, 1)
  check_count("steps", step_count(plan), 100_001)
}

// Each page also leads to a dead end. One long walk stopped on the middle page, and a short one
// stopped in the dead end of each page before that.
fn stopped_early() {
  var edges = maps.hub(50_000, "home "), long_walk = Steps(), already_run = List<Steps>()
  for page in 0..50_000 { edges.push(("home {page}", "error")) }
  for page in 0..=25_000 { long_walk.extend(["home", "home {page}"]) }
  for page in 0..25_000 { already_run.push(["home", "home {page}", "error"]) }
  already_run.push(long_walk)
  plan = FlowGraph.new(edges, ["home"], ["home"]).plan(Options { cover: [:edges], already_run })
  check_count("uncoverable", plan.uncoverable.size, 25_000)
  check_count("walks", plan.walks.size, 1)
  check_count("steps", step_count(plan), 50_001)
}

// Checks that everything is covered, and by few enough walks.
fn check_limited(plan: Plan, most_walks: Int) {
  check_count("uncoverable", plan.uncoverable.size, 0)
  check_at_most("walks", plan.walks.size, most_walks)
}

// No plan for this can have fewer than 4,737 walks.
fn limited_hub() {
  site = FlowGraph.new(maps.hub(300, "home "), ["home"], ["home"])
  check_count("requirements", site.plan().requirements.size, 90_900)
  plan = plan_within(10s, site, Options { time_limit: 41 })
  check_limited(plan, most_walks: 5_500)
}

// The limit on the walks is 3% over what the plan takes today.
fn limited_site() {
  plan = plan_within(60s, screens(5_000, 9), Options { cover: [:edge_pairs], time_limit: 50 })
  check_limited(plan, most_walks: 16_330)
}

// Half of the pages are behind one slow step, which a walk has time to take four times. Looking
// through the quick pages again before each of those would take minutes.
fn slow_gate() {
  pages = maps.hub(30_000, "home ") + maps.fan("list", "home", 30_000, "list ")
  edges = pages + [("home", "gate"), ("gate", "list")]
  options = Options { cover: [:edges], times: [("gate", 1_000_000)], time_limit: 4_999_999 }
  plan = plan_within(20s, FlowGraph.new(edges, ["home"], ["home"]), options)
  check_limited(plan, most_walks: 7_500)
}

// Each way in and each way out needs a walk, and those have room for four fifths of the pages.
fn many_ways_in_and_out() {
  starts = List.filled_by(2_000, n => "in {n}")
  finishes = List.filled_by(2_000, n => "out {n}")
  var edges = maps.hub(50_000, "home ")
  for n in 0..2_000 { edges.extend([("in {n}", "home"), ("home", "out {n}")]) }
  options = Options { cover: [:edges], time_limit: 43 }
  plan = plan_within(20s, FlowGraph.new(edges, starts, finishes), options)
  check_limited(plan, most_walks: 2_500)
}

fn main() {
  row_of_choices()
  fully_linked()
  repeatable_steps()
  ring()
  tangled_screens()
  many_walks_through_a_tangle()
  hub()
  stopped_early()
  limited_hub()
  limited_site()
  slow_gate()
  many_ways_in_and_out()
}
