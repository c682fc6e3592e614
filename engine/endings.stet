// Terms and lemmas about what a walk ends with.

import ./links { NodePath }
import ./sequences { is_at }

pub spec fn ends_with(walk: [Int], ending: [Int]) -> Bool {
  opaque
  ending.size <= walk.size and walk[walk.size - ending.size..] == ending
}

// Whether `found` is the index of the longest of these that the walk ends with, or is none because
// it ends with none of them.
pub spec fn is_longest(found: Int?, among: [NodePath], walk: [Int]) -> Bool {
  opaque
  if found is some(index) {
    0 <= index < among.size and ends_with(walk, among[index]) and every other in among {
      not ends_with(walk, other) or other.size <= among[index].size
    }
  } else {
    every other in among { not ends_with(walk, other) }
  }
}

// Whether each word is one node, or one node longer than another word.
pub spec fn has_beginnings(words: [NodePath]) -> Bool {
  every word in words {
    word.size == 1 or (word.size > 1 and words.has(word[..word.size - 1]))
  }
}

pub proof fn ends_at(walk: [Int], last: Int, ending: [Int]) {
  require 0 <= last < walk.size
  claim ends_with(walk[..last + 1], ending) == is_at(walk, ending, last + 1 - ending.size)
}

pub proof fn ending_of_ending(walk: [Int], long: [Int], short: [Int]) {
  require ends_with(walk, long)
  claim ends_with(long, short) == (ends_with(walk, short) and short.size <= long.size)
}

pub proof fn ending_after_step(walk: [Int], node: Int, ending: [Int]) {
  require ending.size > 0
  claim ends_with(walk + [node], ending)
    == (ending[ending.size - 1] == node and ends_with(walk, ending[..ending.size - 1]))
}

pub proof fn ending_without_first(walk: [Int], ending: [Int]) {
  require walk.size > 0
  claim ends_with(walk, ending) == (ending == walk or ends_with(walk[1..], ending))
  claim not ends_with(walk[1..], walk)
}

pub proof fn whole_is_longest(index: Int, among: [NodePath]) {
  require 0 <= index < among.size
  claim is_longest(index, among, among[index])
}

pub proof fn longest_without_first(found: Int?, among: [NodePath], walk: [Int]) {
  require walk.size > 0, not among.has(walk), is_longest(found, among, walk[1..])
  claim is_longest(found, among, walk)

  prove every other in among { ends_with(walk, other) == ends_with(walk[1..], other) } by {
    ending_without_first(walk, other)
  }
}

// A walk ends with the same words as its longest word does.
pub proof fn same_endings(words: [NodePath], walk: [Int], longest: Int, among: [NodePath]) {
  require is_longest(longest, words, walk), every other in among { words.has(other) }
  claim 0 <= longest < words.size
  claim every other in among { ends_with(words[longest], other) == ends_with(walk, other) }

  prove every other in among { ends_with(words[longest], other) == ends_with(walk, other) } by {
    ending_of_ending(walk, words[longest], other)
  }
}

// A walk's longest word is all that needs to be remembered, to find its longest after another step.
pub proof fn longest_after_step(words: [NodePath], walk: [Int], state: Int, node: Int, next: Int) {
  require has_beginnings(words), is_longest(state, words, walk), 0 <= state < words.size
  require is_longest(next, words, words[state] + [node])
  claim is_longest(next, words, walk + [node])

  prove every word in words {
    ends_with(walk + [node], word) == ends_with(words[state] + [node], word)
  } by {
    front = word[..word.size - 1]
    ending_after_step(walk, node, word)
    ending_after_step(words[state], node, word)
    ending_of_ending(walk, words[state], front)
    prove if ends_with(walk, front) { front.size <= words[state].size }
  }
}
