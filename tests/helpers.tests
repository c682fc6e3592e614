// What the tests share. Each node's name is one character, so "sab" is a path.

import testwalks { BadGraph, BadOptions, FlowGraph, Obstacle, Options, Plan, Steps, TooManyPaths }
import ./model { World }

pub fn steps(word: Str) -> Steps { word.char_list().map(letter => "{letter}") }

pub fn sequences(words: Str) -> List<Steps> { words.words().map(word => steps(word)) }

pub fn words_of(paths: [Steps]) -> List<Text> { paths.map(path => path.join("")) }

pub fn spelled(paths: [Steps]) -> Text { words_of(paths).join(" ") }

// As in flow("sa af", "s", "f").
pub fn flow(edges: Str, starts: Str, finishes: Str) -> FlowGraph {
  FlowGraph.new(sequences(edges).map(edge => (edge[0], edge[1])), steps(starts), steps(finishes))
}

pub fn flow_of(world: World) -> FlowGraph {
  flow(world.edges.join(" "), world.starts, world.finishes)
}

// README.md's shop, with home, item, cart and paid.
pub fn small_shop(options: Options) -> Plan {
  impossible = sequences("hcp") + options.impossible
  flow("hi hc ic ci cp", "h", "p").plan(Options { ..options, impossible })
}

// Returns the words with which a call is refused.
pub fn refusal(call: fn() -> Plan fails BadGraph | BadOptions | TooManyPaths) -> Text {
  _ = call() catch e { return "{e}" }
  "accepted"
}

pub fn walks_of(plan: Plan) -> List<Text> { plan.walks.map(walk => walk.steps.join("")) }

// How many steps each new walk has, fewest first.
pub fn step_counts(plan: Plan) -> List<Int> {
  plan.walks.map(walk => Int(walk.steps.size)).sorted()
}

pub fn blocked(plan: Plan) -> List<(Text, Obstacle)> {
  plan.uncoverable.map(each => (plan.requirements[each.requirement].join(""), each.reason))
}

pub fn options_of(world: World) -> Options {
  Options {
    impossible: world.impossible.map(steps),
    already_run: world.already_run.map(steps),
    times: world.times,
  }
}

// The requirements that the new walks have to cover.
pub fn open_paths(world: World, plan: Plan) -> List<Text> {
  words_of(plan.requirements)
    .filter(path => { world.reach(path).is_coverable and not world.has_run(path) })
}

// Whether each new walk is the only one to contain some requirement that it has to cover.
pub fn needs_every_walk(world: World, plan: Plan) -> Bool {
  walks = walks_of(plan)
  open = open_paths(world, plan)
  walks.all(walk => open.any(path => walks.filter(each => each.contains(path)) == [walk]))
}

// Walks that cover these cover the rest of the paths too.
pub fn outermost(paths: [Text]) -> List<Text> {
  paths.filter(path => not paths.any(other => other != path and other.contains(path)))
}

// Whether an impossible sequence has one of the goals, and more both before and after it.
pub fn has_goal_inside_impossible(world: World, goals: [Text]) -> Bool {
  world.impossible.any(sequence => {
    sequence.size > 2 and goals.any(goal => sequence[1..sequence.size - 1].contains(goal))
  })
}
