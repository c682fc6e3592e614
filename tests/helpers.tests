// Short ways to write graphs and paths. Each node's name is one character, so "sab" is a path.

import testwalks { FlowGraph, Obstacle, Options, Plan, Steps }
import ./model { World }

pub fn steps(word: Str) -> Steps { word.char_list().map(letter => "{letter}") }

pub fn sequences(words: Str) -> List<Steps> { words.words().map(word => steps(word)) }

pub fn words_of(paths: [Steps]) -> List<Text> { paths.map(path => path.join("")) }

pub fn spelled(paths: [Steps]) -> Text { words_of(paths).join(" ") }

// As in flow("sa af", "s", "f").
pub fn flow(edges: Str, starts: Str, finishes: Str) -> FlowGraph {
  FlowGraph.new(sequences(edges).map(edge => (edge[0], edge[1])), steps(starts), steps(finishes))
}

pub fn flow_of(world: World) -> FlowGraph {
  flow(world.edges.join(" "), world.starts, world.finishes)
}

pub fn walks_of(plan: Plan) -> List<Text> { plan.walks.map(walk => walk.steps.join("")) }

// How many steps each new walk has, fewest first.
pub fn step_counts(plan: Plan) -> List<Int> {
  plan.walks.map(walk => Int(walk.steps.size)).sorted()
}

pub fn blocked(plan: Plan) -> List<(Text, Obstacle)> {
  plan.uncoverable.map(each => (plan.requirements[each.requirement].join(""), each.reason))
}

pub fn options_of(world: World) -> Options {
  Options {
    impossible: world.impossible.map(steps),
    already_run: world.already_run.map(steps),
    times: world.times,
  }
}

// Walks that cover these cover the rest of the paths too.
pub fn outermost(paths: [Text]) -> List<Text> {
  paths.filter(path => not paths.any(other => other != path and other.contains(path)))
}

// Whether an impossible sequence has one of the goals, and more both before and after it.
pub fn has_goal_inside_impossible(world: World, goals: [Text]) -> Bool {
  world.impossible.any(sequence => {
    sequence.size > 2 and goals.any(goal => sequence[1..sequence.size - 1].contains(goal))
  })
}
