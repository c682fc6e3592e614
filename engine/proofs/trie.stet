// What a trie's fields mean, and the lemmas for building and linking it.

part of trie

// Whether each state has a word of its own, which ends with its node and follows the links.
spec fn are_words(links: Links, nodes: [u32], words: [NodePath]) -> Bool {
  links.node_count <= nodes.size
    and words.size == nodes.size
    and has_beginnings(words)
    and words.all_distinct(word => word)
    and every state, word in words {
      word[word.size - 1] == nodes[state]
        and if state < links.node_count {
          word.size == 1 and word[0] == state
        } else {
          word.size > 1 and links.has(word[word.size - 2], word[word.size - 1])
        }
    }
}

// Whether these are just the moves from a word to its children, in order.
spec fn are_children(
  children: [Change],
  words: [NodePath],
  word: [Int],
  successors: [u32],
) -> Bool {
  are_in_order(children)
    and (every child in children {
      child.at < successors.size
        and child.item < words.size
        and words[child.item] == word + [Int(successors[child.at])]
    })
    and every choice, node in successors {
      not words.has(word + [Int(node)]) or any child in children { child.at == choice }
    }
}

// Whether each move leads to the longest word that a walk ends with, after one of the successors.
spec fn are_moves(moves: [u32], words: [NodePath], walk: [Int], successors: [u32]) -> Bool {
  moves.size == successors.size and every choice, node in successors {
    is_longest(Int(moves[choice]), words, walk + [Int(node)])
  }
}

spec fn is_child(child: [Int], word: [Int]) -> Bool {
  child.size == word.size + 1 and child[..word.size] == word
}

// A fallback's move leads to the longest other word that the state's own move would end with.
proof fn inherits(trie: Trie, overlap: Overlap, choice: Int) {
  require 0 <= overlap.state < trie.nodes.size

  spec word = trie.words[overlap.state]
  spec successors = trie.links.successors(trie.nodes[overlap.state])

  require 0 <= choice < successors.size, is_longest(overlap.fallback, trie.words, word[1..])
  require if overlap.fallback is some(fallback) { trie.is_linked(fallback) }

  spec node = Int(successors[choice])
  claim if overlap.fallback is some(fallback) {
    fallback != overlap.state
      and trie.nodes[fallback] == trie.nodes[overlap.state]
      and is_longest(Int(trie.moves_from(fallback)[choice]), trie.words, (word + [node])[1..])
  } else {
    is_longest(node, trie.words, (word + [node])[1..])
  }
}

// A state's moves are its fallback's, changed to lead to its own children.
proof fn are_moves_once_changed(
  moves: [u32],
  inherited: [u32],
  children: [Change],
  words: [NodePath],
  word: [Int],
  successors: [u32],
) {
  require are_children(children, words, word, successors), is_changed(moves, inherited, children, 0)
  require inherited.size == successors.size and every choice, node in successors {
    is_longest(Int(inherited[choice]), words, (word + [Int(node)])[1..])
  }

  claim are_moves(moves, words, word, successors)

  // A child is the longest word there could be. Where there's none, the fallback's move is right.
  prove every choice, node in successors {
    is_longest(Int(moves[choice]), words, word + [Int(node)])
  } by {
    if words.has(word + [Int(node)]) {
      endings.whole_is_longest(moves[choice], words)
    } else {
      endings.longest_without_first(Int(inherited[choice]), words, word + [Int(node)])
    }
  }
}

proof fn is_shorter(words: [NodePath], size: Int, word: [Int]) {
  require has_beginnings(words), is_level([], words, size), words.has(word)
  claim word.size < size
  decreases word.size

  if word.size > 1 { is_shorter(words, size, word[..word.size - 1]) }
}
