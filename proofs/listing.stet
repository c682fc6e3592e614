// Why a list that's exact by numbers is exact by names.

part of testwalks

// The numbers of some names. A name that isn't in the graph gets -1.
spec fn FlowGraph.numbers(self, steps: [Text]) -> [Int] {
  claim result.size == steps.size
  claim if every name in steps { @names.has(name) } { @spells(result, steps) }

  steps.map(name => @names.position(name) else -1)
}

spec fn path_meets(links: Links, criterion: Criterion, path: [Int]) -> Bool {
  match criterion {
    :edges => path.size == 2 and links.is_path(path)
    :edge_pairs => path.size == 3 and links.is_path(path)
    :prime_paths => primes.is_prime(links, path)
  }
}

spec fn is_exact_numbered(links: Links, listed: [NodePath], cover: [Criterion]) -> Bool {
  listed.all_distinct(path => path) and every path: NodePath {
    listed.has(path) == any criterion in cover { path_meets(links, criterion, path) }
  }
}

proof fn same_paths(graph: FlowGraph, path: [Int], steps: [Text]) {
  require graph.spells(path, steps)
  claim graph.links.is_path(path) == graph.is_path(steps)
  claim is_simple(path) == is_simple(steps)
}

proof fn one_spelling(graph: FlowGraph, a: [Int], a_steps: [Text], b: [Int], b_steps: [Text]) {
  require graph.spells(a, a_steps), graph.spells(b, b_steps)
  claim (a == b) == (a_steps == b_steps)
}

// The engine only asks whether a path can grow by one node, which comes to the same.
proof fn same_primes(graph: FlowGraph, path: [Int], steps: [Text]) {
  require graph.spells(path, steps)
  claim primes.is_prime(graph.links, path) == graph.is_prime(steps)

  if primes.is_prime(graph.links, path) {
    prove every longer: Steps {
      if longer.size > steps.size and graph.is_simple_path(longer) { not contains(longer, steps) }
    } by {
      prove every at in 0..longer.size + 1 { not is_at(longer, steps, at) } by {
        if is_at(longer, steps, at) { grows_by_one(graph, path, steps, longer, at) }
      }
    }
  }

  if graph.is_prime(steps) {
    prove every node in 0..graph.links.node_count {
      not primes.is_simple_path(graph.links, path + [node])
        and not primes.is_simple_path(graph.links, [node] + path)
    } by {
      name = graph.names.keys()[node]
      not_in_longer(graph, steps, path + [node], steps + [name], 0)
      not_in_longer(graph, steps, [node] + path, [name] + steps, 1)
    }
  }
}

proof fn grows_by_one(graph: FlowGraph, path: [Int], steps: [Text], longer: [Text], at: Int) {
  require graph.spells(path, steps), steps.size > 0
  require longer.size > steps.size, graph.is_simple_path(longer), is_at(longer, steps, at)
  claim not primes.is_prime(graph.links, path)

  from = max(at - 1, 0)
  grown = longer[from..from + steps.size + 1]
  part_is_simple(graph, longer, from, from + steps.size + 1)
  node = graph.numbers(longer)[if at > 0 { from } else { steps.size }]
  if at > 0 {
    prove grown == [longer[from]] + steps
    same_paths(graph, [node] + path, grown)
  } else {
    prove grown == steps + [longer[steps.size]]
    same_paths(graph, path + [node], grown)
  }
}

proof fn part_is_simple(graph: FlowGraph, steps: [Text], from: Int, to: Int) {
  require graph.is_simple_path(steps), 0 <= from < to <= steps.size
  claim graph.is_simple_path(steps[from..to])
}

proof fn not_in_longer(graph: FlowGraph, steps: [Text], path: [Int], longer: [Text], at: Int) {
  require graph.is_prime(steps), graph.spells(path, longer)
  require longer.size > steps.size, is_at(longer, steps, at)
  claim not primes.is_simple_path(graph.links, path)

  if primes.is_simple_path(graph.links, path) {
    // `is_prime` only speaks of paths that would fit in a list.
    pigeonhole_in_range(path[1..], node => node, 0, graph.links.node_count)
  }
}

proof fn same_criteria(graph: FlowGraph, cover: [Criterion], path: [Int], steps: [Text]) {
  require graph.spells(path, steps)
  claim every criterion in cover {
    path_meets(graph.links, criterion, path) == graph.meets(criterion, steps)
  }

  same_primes(graph, path, steps)
}

proof fn exact_by_name(
  graph: FlowGraph,
  numbered: [NodePath],
  listed: [Steps],
  cover: [Criterion],
) {
  require graph.spells_all(numbered, listed), is_exact_numbered(graph.links, numbered, cover)
  claim graph.is_exact_list(listed, cover)

  prove every i in 0..listed.size {
    every j in 0..i { listed[i] != listed[j] }
  } by {
    one_spelling(graph, numbered[i], listed[i], numbered[j], listed[j])
  }

  prove every i, steps in listed {
    any criterion in cover { graph.meets(criterion, steps) }
  } by {
    prove numbered.has(numbered[i])
    same_criteria(graph, cover, numbered[i], steps)
  }

  prove every steps: Steps {
    if any criterion in cover { graph.meets(criterion, steps) } { listed.has(steps) }
  } by {
    path = graph.numbers(steps)
    prove graph.is_path(steps)
    same_criteria(graph, cover, path, steps)
    prove numbered.has(path)
    if numbered.find(path) is some(i) { one_spelling(graph, numbered[i], listed[i], path, steps) }
  }
}
