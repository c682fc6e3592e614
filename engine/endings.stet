// Terms and lemmas about what a walk ends with.

import ./links { NodePath }

pub spec fn ends_with(walk: [Int], ending: [Int]) -> Bool {
  opaque
  ending.size <= walk.size and walk[walk.size - ending.size..] == ending
}

// Whether `found` is the index of the longest of these that the walk ends with, or is none because
// it ends with none of them.
pub spec fn is_longest(found: Int?, among: [NodePath], walk: [Int]) -> Bool {
  opaque
  if found is some(index) {
    0 <= index < among.size and ends_with(walk, among[index]) and every other in among {
      not ends_with(walk, other) or other.size <= among[index].size
    }
  } else {
    every other in among { not ends_with(walk, other) }
  }
}

// Whether each word is one node, or one node longer than another word.
pub spec fn has_beginnings(words: [NodePath]) -> Bool {
  every word in words {
    word.size == 1 or (word.size > 1 and words.has(word[..word.size - 1]))
  }
}

pub proof fn ending_of_ending(walk: [Int], long: [Int], short: [Int]) {
  require ends_with(walk, long)
  claim ends_with(long, short) == (ends_with(walk, short) and short.size <= long.size)
}

pub proof fn whole_is_longest(index: Int, among: [NodePath]) {
  require 0 <= index < among.size
  claim is_longest(index, among, among[index])
}

pub proof fn longest_without_first(found: Int?, among: [NodePath], walk: [Int]) {
  require walk.size > 0, not among.has(walk), is_longest(found, among, walk[1..])
  claim is_longest(found, among, walk)
}

// A walk's longest word is all that needs to be remembered, to find its longest after another step.
pub proof fn longest_after_step(words: [NodePath], walk: [Int], state: Int, node: Int, next: Int) {
  require has_beginnings(words), is_longest(state, words, walk), 0 <= state < words.size
  require is_longest(next, words, words[state] + [node])
  claim is_longest(next, words, walk + [node])
}
