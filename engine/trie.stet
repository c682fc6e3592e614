// The states and moves of an Aho-Corasick automaton whose letters are the graph's nodes.
//
// Each state stands for a *word*, which is a single node or the beginning of a path that was added.
// Once the trie is linked, a walk is always in the state of the longest word that it ends with.

part proofs/trie

import ./endings { has_beginnings, is_longest }
import ./links { Links, NodePath }
import ./rows { Change, Halves, Row, are_in_order, has_halves_in, is_changed, items_of }

// The states below the graph's node count are the single nodes, and have their numbers.
//
// A state's *moves* are the next state by each of its node's links. They're those of its fallback,
// except where it has a child, which is a word that's one node longer than its own.
pub type Trie {
  pub readonly links: Links,
  pub readonly nodes: List<u32>,  // The last node of each state's word.
  pub readonly words: ProofOnly<List<NodePath>>,
  children: List<List<Change>>,   // For each state, the moves that lead to its children.
  pub readonly moves: List<Row>,  // For each state, its moves once it's linked.
  pub readonly halves: Halves,
}
  claim are_words(@links, @nodes, @words)
  claim @children.size == @nodes.size and @moves.size == @nodes.size
  claim every state, listed in @children {
    are_children(listed, @words, @words[state], @links.successors(@nodes[state]))
  }

pub spec fn Trie.moves_from(self, state: Int) -> [u32] {
  row = @moves.get(state) else return []
  items_of(row, @halves.items)
}

// Whether each of the state's moves leads to the longest word that the walk then ends with.
pub spec fn Trie.is_linked(self, state: Int) -> Bool {
  0 <= state < @nodes.size
    and has_halves_in(@moves[state], @halves.items)
    and are_moves(@moves_from(state), @words, @words[state], @links.successors(@nodes[state]))
}

pub spec fn Trie.is_linked_below(self, size: Int) -> Bool {
  every state, word in @words { word.size >= size or @is_linked(state) }
}

pub fn Trie.new(links: Links) -> Trie {
  claim identical(result.links, links)

  var nodes = List<u32>()
  spec var words: [NodePath] = []
  for node in 0..links.node_count {
    nodes.push(u32(node))
    spec words = words + [[node]]
  }

  Trie {
    links,
    nodes,
    words: proof_only(words),
    children: List.filled(links.node_count, List<Change>()),
    moves: List.filled(links.node_count, Row.whole([])),
    halves: Halves.new(),
  }
}

// Returns the state for each whole path. The paths have to follow the links.
pub fn Trie.add_all(edit self, paths: [NodePath]) -> List<u32> {
  claim @extends(old self)
  claim are_states_of(result, paths, @words)

  var ends = List<u32>()
  for path in paths { ends.push(u32(@add(path))) }

  ends
}

pub spec fn are_states_of(states: [u32], paths: [NodePath], words: [NodePath]) -> Bool {
  states.size == paths.size
    and every index, state in states { state < words.size and words[state] == paths[index] }
}

pub spec fn Trie.extends(self, earlier: Trie) -> Bool {
  identical(@links, earlier.links) and earlier.words.is_prefix_of(@words)
}

fn Trie.add(edit self, path: [Int]) -> Int {
  require 0 <= path[0] < @links.node_count
  claim @extends(old self)
  claim 0 <= result < @words.size and @words[result] == path

  var state = path[0]
  for at in 1..path.size { state = @add_step(state, path[at]) }

  state
}

fn Trie.add_step(edit self, state: Int, node: Int) -> Int {
  proved require 0 <= state < @nodes.size
  claim @extends(old self)
  claim 0 <= result < @words.size and @words[result] == @words[state] + [node]

  choice = @choice_of(state, node)
  place = @children[state].partition_point(child => child.at < choice)
  if @children[state].get(place) is some(child) and child.at == choice { return child.item }

  added = @nodes.size
  @nodes.push(u32(node))
  @moves.push(:whole([]))
  @children.push([])
  @children[state].insert(place, Change { at: u32(choice), item: u32(added) })
  @words = proof_only(@words + [@words[state] + [node]])
  added
}

// Returns which of the state's moves goes to a node.
fn Trie.choice_of(self, state: Int, node: Int) -> Int {
  claim 0 <= state < @nodes.size and 0 <= node < @links.node_count
  claim @links.successors(@nodes[state]).get(result) == u32(node)

  successors = @links.successors(@nodes[state])
  choice = successors.partition_point(successor => successor < node)
  if successors.get(choice) != u32(node) { panic("a path has to follow the links") }
  choice
}

// A state, and the longest other state that its word ends with. A single node has no fallback.
pub data Overlap { state: Int, fallback: Int? }

// Whether this lists each state whose word has some size, once, with the right fallback.
pub spec fn is_level(level: [Overlap], words: [NodePath], size: Int) -> Bool {
  is_part_of_level(level, words, size)
    and every state, word in words { word.size != size or lists(level, state) }
}

pub spec fn is_part_of_level(level: [Overlap], words: [NodePath], size: Int) -> Bool {
  size > 0 and level.all_distinct(overlap => overlap.state) and every overlap in level {
    0 <= overlap.state < words.size
      and words[overlap.state].size == size
      and is_longest(overlap.fallback, words, words[overlap.state][1..])
  }
}

pub spec fn lists(level: [Overlap], state: Int) -> Bool {
  any overlap in level { overlap.state == state }
}

pub fn Trie.first_level(self) -> List<Overlap> {
  claim is_level(result, @words, 1)

  List.filled_by(@links.node_count, state => Overlap { state, fallback: none })
}

// Gives each of a level's states the moves that it inherits from its fallback, and returns the next
// level. A fallback is shorter, so going by levels completes it before it's needed.
pub fn Trie.link(edit self, level: [Overlap], size: ProofOnly<Int>) -> List<Overlap> {
  proved require is_level(level, @words, size) and @is_linked_below(size)
  claim @has_same_states(old self)
  claim is_level(result, @words, size + 1) and @is_linked_below(size + 1)

  var next_level = List<Overlap>()
  for done, overlap in level {
    invariant @has_same_states(old self) and is_part_of_level(next_level, @words, size + 1)
    invariant every state, word in @words {
      if word.size < size or lists(level[..done], state) { @is_linked(state) }
    }

    invariant every state, word in @words {
      lists(next_level, state)
        == any parent in level[..done] { is_child(word, @words[parent.state]) }
    }

    @link_state(overlap, edit next_level)
  }

  next_level
}

pub spec fn Trie.has_same_states(self, other: Trie) -> Bool {
  identical(@links, other.links)
    and identical(@nodes, other.nodes)
    and identical(@words, other.words)
}

// A fallback has the same node as its state, so its moves are in the same order.
fn Trie.link_state(edit self, overlap: Overlap, edit next_level: List<Overlap>) {
  proved require 0 <= overlap.state < @nodes.size
  spec word = old @words[overlap.state]
  proved require is_longest(overlap.fallback, @words, @words[overlap.state][1..])
  proved require if overlap.fallback is some(fallback) { @is_linked(fallback) }
  proved require is_part_of_level(next_level, @words, @words[overlap.state].size + 1)
  proved require every listed in next_level {
    not is_child(@words[listed.state], @words[overlap.state])
  }

  claim @has_same_states(old self) and @is_linked(overlap.state)
  claim every other in 0..@nodes.size {
    if (old self).is_linked(other) { @is_linked(other) }
  }

  claim is_part_of_level(next_level, @words, word.size + 1)
  claim every state, child in @words {
    lists(next_level, state) == (lists(old next_level, state) or is_child(child, word))
  }

  inherited = if overlap.fallback is some(fallback) {
    copy @moves[fallback]
  } else {
    @halves.row_of(@links.successors(@nodes[overlap.state]))
  }

  spec successors = @links.successors(@nodes[overlap.state])
  spec before = items_of(inherited, @halves.items)
  prove every choice, node in successors {
    is_longest(Int(before[choice]), @words, (word + [Int(node)])[1..])
  } by {
    inherits(old self, overlap, choice)
  }

  for done, child in @children[overlap.state] {
    invariant every state in 0..@nodes.size {
      lists(next_level, state)
        == (lists(old next_level, state)
          or any earlier in 0..done { @children[overlap.state][earlier].item == state })
    }

    next_level.push(Overlap { state: child.item, fallback: Int(@halves.get(inherited, child.at)) })
  }

  @moves[overlap.state] = @halves.changed(inherited, @children[overlap.state])
  proof are_moves_once_changed(
    @moves_from(overlap.state),
    before,
    @children[overlap.state],
    @words,
    word,
    successors,
  )
}

// Returns the state after each of a walk's nodes.
pub fn Trie.states_along(self, walk: [Int]) -> List<Int> {
  require 0 <= walk[0] < @links.node_count
  proved require every state in 0..@nodes.size { @is_linked(state) }
  claim result.size == walk.size
  claim every last, state in result { is_longest(state, @words, walk[..last + 1]) }

  var states: List<Int> = [walk[0]]
  for at in 1..walk.size {
    state = states[at - 1]
    choice = @choice_of(state, walk[at])
    next = Int(@halves.get(@moves[state], choice))
    proof endings.longest_after_step(@words, walk[..at], state, walk[at], next)
    states.push(next)
  }

  states
}

pub spec fn Trie.leads(self, from: Int, to: Int) -> Bool {
  0 <= from < @nodes.size and any next in @moves_from(from) { next == to }
}

// The state that a walk leads to, if it follows the links.
pub spec fn Trie.state_after(self, walk: [Int]) -> Int {
  last = walk.last() else return -1
  if walk.size == 1 { return last }
  state = @state_after(walk[..walk.size - 1])
  if not (0 <= state < @nodes.size) { return -1 }
  choice = @links.successors(@nodes[state]).find_where(node => node == last) else return -1
  next = @moves_from(state).get(choice) else return -1
  Int(next)
}

// Any walk along the links makes the trie's moves, and is in the state of its longest word.
pub proof fn follows(trie: Trie, walk: [Int]) {
  require trie.links.is_path(walk), every state in 0..trie.nodes.size { trie.is_linked(state) }

  spec end = trie.state_after(walk)
  claim 0 <= end < trie.nodes.size and trie.nodes[end] == walk[walk.size - 1]
  claim is_longest(end, trie.words, walk)
  claim if walk.size == 1 {
    end == walk[0]
  } else {
    trie.leads(trie.state_after(walk[..walk.size - 1]), end)
  }

  decreases walk.size

  if walk.size > 1 {
    front = walk[..walk.size - 1]
    last = walk[walk.size - 1]
    follows(trie, front)
    state = trie.state_after(front)
    prove is_longest(end, trie.words, trie.words[state] + [last])
  }
}

// Once a level is empty, so are all the later ones.
pub proof fn no_later_level(words: [NodePath], size: Int) {
  require has_beginnings(words), is_level([], words, size)
  claim every word in words { word.size < size }

  prove every word in words { word.size < size } by { is_shorter(words, size, word) }
}
