// What a trie's fields mean, and the lemmas for building and linking it.

part of trie

// Whether each state has a place for each of its moves, which no other state shares.
spec fn is_laid_out(links: Links, states: [State], move_count: Int) -> Bool {
  (every state in states {
    state.node < links.node_count
      and 0 <= state.first_move <= move_count - links.successors(state.node).size
  })
    and every later in 0..states.size {
      every earlier in 0..later {
        states[earlier].first_move + links.successors(states[earlier].node).size
          <= states[later].first_move
      }
    }
}

// Whether each state has a word of its own, which ends with its node and follows the links.
spec fn are_words(links: Links, states: [State], words: [NodePath]) -> Bool {
  links.node_count <= states.size
    and words.size == states.size
    and has_beginnings(words)
    and words.all_distinct(word => word)
    and every state, word in words {
      word[word.size - 1] == states[state].node
        and if state < links.node_count {
          word.size == 1 and word[0] == state
        } else {
          word.size > 1 and links.has(word[word.size - 2], word[word.size - 1])
        }
    }
}

spec fn is_bare_move(words: [NodePath], word: [Int], node: Int, next: Int) -> Bool {
  if words.has(word + [node]) {
    0 <= next < words.size and words[next] == word + [node]
  } else {
    next == node
  }
}

spec fn is_child(child: [Int], word: [Int]) -> Bool {
  child.size == word.size + 1 and child[..word.size] == word
}

// A fallback's move leads to the longest other word that the state's own move would end with.
proof fn inherits(trie: Trie, overlap: Overlap, choice: Int) {
  require 0 <= overlap.state < trie.states.size

  spec word = trie.words[overlap.state]
  spec successors = trie.links.successors(trie.states[overlap.state].node)

  require 0 <= choice < successors.size, is_longest(overlap.fallback, trie.words, word[1..])
  require if overlap.fallback is some(fallback) { trie.is_linked(fallback) }

  spec node = Int(successors[choice])
  claim if overlap.fallback is some(fallback) {
    fallback != overlap.state
      and trie.states[fallback].node == trie.states[overlap.state].node
      and is_longest(
        Int(trie.moves[trie.states[fallback].first_move + choice]),
        trie.words,
        (word + [node])[1..],
      )
  } else {
    is_longest(node, trie.words, (word + [node])[1..])
  }
}

proof fn is_shorter(words: [NodePath], size: Int, word: [Int]) {
  require has_beginnings(words), is_level([], words, size), words.has(word)
  claim word.size < size
  decreases word.size

  if word.size > 1 { is_shorter(words, size, word[..word.size - 1]) }
}
