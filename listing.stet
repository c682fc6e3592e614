// Lists the paths that a tester wants covered.

part of testwalks

// A kind of path that should be covered.
pub type Criterion = edges | edge_pairs | prime_paths

// Whether the steps are a single node, or follow real edges.
spec fn FlowGraph.is_path(self, steps: [Text]) -> Bool {
  steps.size > 0
    and (every name in steps { @names.has(name) })
    and every at in 1..steps.size { @edges.has((steps[at - 1], steps[at])) }
}

// Whether the steps are a loop-free path or a simple loop.
spec fn FlowGraph.is_simple_path(self, steps: [Text]) -> Bool {
  @is_path(steps) and is_simple(steps)
}

spec fn FlowGraph.is_prime(self, steps: [Text]) -> Bool {
  opaque
  @is_simple_path(steps) and every longer: Steps {
    not (longer.size > steps.size and @is_simple_path(longer) and contains(longer, steps))
  }
}

spec fn FlowGraph.meets(self, criterion: Criterion, steps: [Text]) -> Bool {
  match criterion {
    :edges => steps.size == 2 and @is_path(steps)
    :edge_pairs => steps.size == 3 and @is_path(steps)
    :prime_paths => @is_prime(steps)
  }
}

// Whether the list has each path that meets one of the criteria, once, and nothing else.
spec fn FlowGraph.is_exact_list(self, listed: [Steps], cover: [Criterion]) -> Bool {
  opaque
  listed.all_distinct(steps => steps) and every steps: Steps {
    listed.has(steps) == any criterion in cover { @meets(criterion, steps) }
  }
}

// Returns every path of two edges, as its three nodes.
pub fn FlowGraph.edge_pairs(self) -> List<Steps> {
  claim @is_exact_list(result, [:edge_pairs])

  @listed(paths.edge_pairs(@links), proof_only([:edge_pairs]))
}

// Returns the loop-free paths and simple loops that aren't part of any longer one. A loop ends with
// the node that it began at, and is listed once from each of its nodes.
//
// Their number can be exponential in the graph's size. To bound it, pass `search_limit`, which is
// how many loop-free paths the search may try. A call that goes past that fails before it has
// stored any of them.
pub fn FlowGraph.prime_paths(self, search_limit: Size? = none) -> List<Steps> fails TooManyPaths {
  claim if succeeds { @is_exact_list(result, [:prime_paths]) } else { search_limit is not none }

  primes.check_search_limit(@links, search_limit)
  @listed(primes.prime_paths(@links), proof_only([:prime_paths]))
}

// A path that meets several criteria is listed once.
fn FlowGraph.requirements(self, options: Options) -> List<NodePath> {
  claim if succeeds {
    is_exact_numbered(@links, result, options.cover)
  } else {
    options.search_limit is not none
  }

  // This comes first, since a map with too many prime paths may have too many edge pairs as well.
  if options.cover.has(:prime_paths) { primes.check_search_limit(@links, options.search_limit) }

  var found = Set<NodePath>()
  for done, criterion in options.cover {
    invariant every path: NodePath {
      found.has(path) == any earlier in options.cover[..done] { path_meets(@links, earlier, path) }
    }

    listed = match criterion {
      :edges => paths.edges(@links)
      :edge_pairs => paths.edge_pairs(@links)
      :prime_paths => primes.prime_paths(@links)
    }

    put_all(edit found, listed)
  }

  found.into_list()
}

fn put_all(edit found: Set<NodePath>, take listed: List<NodePath>) {
  claim every path: NodePath {
    found.has(path) == ((old found).has(path) or (old listed).has(path))
  }

  for path in take listed { found.put(path) }
}

// Gives the names of an exact list's paths.
fn FlowGraph.listed(self, numbered: [NodePath], cover: ProofOnly<List<Criterion>>) -> List<Steps> {
  proved require is_exact_numbered(@links, numbered, cover)
  claim @spells_all(numbered, result) and @is_exact_list(result, cover)

  listed = numbered.map(path => @named(path))
  proof exact_by_name(self, numbered, listed, cover)
  listed
}
