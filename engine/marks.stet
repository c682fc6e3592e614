// Which paths and impossible sequences each of a trie's words ends with.

import ./endings { ends_with, is_longest }
import ./links { NodePath }
import ./trie { Overlap, are_states_of, is_level, lists }

// What the marks are about. Only the proofs need it.
pub spec data Subject { words: List<NodePath>, paths: List<NodePath>, impossible: List<NodePath> }

pub type Marks {
  pub readonly subject: ProofOnly<Subject>,
  // For each state, whether it ends with an impossible sequence.
  pub readonly is_banned: List<Bool>,
  longest_match: List<u32?>,  // For each state, the longest path that it ends with.
  shorter_match: List<u32?>,  // For each path, the longest other path that it ends with.
}
  claim @is_banned.size == @subject.words.size and @longest_match.size == @subject.words.size
  claim @shorter_match.size == @subject.paths.size and @subject.paths.all_distinct(path => path)
  claim every path in @subject.paths { path.size > 0 and @subject.words.has(path) }
  claim every state, word in @subject.words {
    not @is_banned[state] or any sequence in @subject.impossible { ends_with(word, sequence) }
  }

spec fn widened(path: u32?) -> Int? {
  if path is some(number) { Int(number) } else { none }
}

// Whether a state's match is just the path that's its whole word, if there is one.
spec fn is_whole_match(found: u32?, paths: [NodePath], word: [Int]) -> Bool {
  if found is some(path) { path < paths.size and paths[path] == word } else { not paths.has(word) }
}

// Whether the words that are shorter than `size` have inherited their matches, and no others have.
pub spec fn Marks.are_done_below(self, size: Int) -> Bool {
  spec paths = @subject.paths
  (every state, word in @subject.words {
    if word.size < size {
      is_longest(widened(@longest_match[state]), paths, word)
    } else {
      is_whole_match(@longest_match[state], paths, word)
    }
  })
    and every number, path in paths {
      path.size >= size or is_longest(widened(@shorter_match[number]), paths, path[1..])
    }
}

// Marks just the states whose whole words are paths or impossible sequences.
pub fn Marks.new(
  state_count: Size,
  path_states: [u32],
  banned_states: [u32],
  subject: ProofOnly<Subject>,
) -> Marks {
  proved require state_count == subject.words.size and every word in subject.words { word.size > 0 }
  proved require subject.words.all_distinct(word => word)
    and subject.paths.all_distinct(path => path)
  proved require are_states_of(path_states, subject.paths, subject.words)
  proved require are_states_of(banned_states, subject.impossible, subject.words)
  claim identical(result.subject, subject) and result.are_done_below(1)

  var longest_match: List<u32?> = List.filled(state_count, none)
  for path, state in path_states {
    invariant every each, word in subject.words {
      is_whole_match(longest_match[each], subject.paths[..path], word)
    }

    longest_match[state] = u32(path)
  }

  var is_banned = List.filled(state_count, false)
  for state in banned_states { is_banned[state] = true }

  Marks { subject, is_banned, longest_match, shorter_match: List.filled(path_states.size, none) }
}

// Gives each of a level's states the marks of its fallback.
pub fn Marks.inherit(edit self, level: [Overlap], size: ProofOnly<Int>) {
  proved require is_level(level, @subject.words, size) and @are_done_below(size)
  claim identical(@subject, old @subject) and @are_done_below(size + 1)

  spec words = @subject.words
  spec paths = @subject.paths
  for done, overlap in level {
    invariant every state, word in words {
      if word.size < size or lists(level[..done], state) {
        is_longest(widened(@longest_match[state]), paths, word)
      } else {
        is_whole_match(@longest_match[state], paths, word)
      }
    }

    invariant every number, path in paths {
      if path.size < size or any earlier in level[..done] { words[earlier.state] == path } {
        is_longest(widened(@shorter_match[number]), paths, path[1..])
      }
    }

    @inherit_one(overlap)
  }
}

fn Marks.inherit_one(edit self, overlap: Overlap) {
  proved require 0 <= overlap.state < @subject.words.size and @subject.words[overlap.state].size > 0
  proved require is_whole_match(
    @longest_match[overlap.state],
    @subject.paths,
    @subject.words[overlap.state],
  )
  proved require is_longest(overlap.fallback, @subject.words, @subject.words[overlap.state][1..])
  proved require if overlap.fallback is some(fallback) {
    0 <= fallback < @subject.words.size
      and is_longest(widened(@longest_match[fallback]), @subject.paths, @subject.words[fallback])
  }

  spec word = old @subject.words[overlap.state]
  spec paths = old @subject.paths
  claim identical(@subject, old @subject)
  claim every state, found in @longest_match {
    if state == overlap.state {
      is_longest(widened(found), paths, word)
    } else {
      found == old @longest_match[state]
    }
  }

  claim every number, found in @shorter_match {
    if paths[number] == word {
      is_longest(widened(found), paths, word[1..])
    } else {
      found == old @shorter_match[number]
    }
  }

  var inherited: u32? = none
  if overlap.fallback is some(fallback) {
    if @is_banned[fallback] { @is_banned[overlap.state] = true }
    inherited = @longest_match[fallback]
  }

  if @longest_match[overlap.state] is some(path) {
    @shorter_match[path] = inherited
  } else {
    @longest_match[overlap.state] = inherited
  }
}

pub spec fn Marks.are_done(self) -> Bool {
  opaque
  spec paths = @subject.paths
  (every state, word in @subject.words { is_longest(widened(@longest_match[state]), paths, word) })
    and every number, path in paths {
      is_longest(widened(@shorter_match[number]), paths, path[1..])
    }
}

// Returns each path that a state's word ends with, longest first.
pub fn Marks.matches(self, state: Int) -> List<Int> {
  proved require @are_done()
  claim 0 <= state < @subject.words.size
    and every path in result { 0 <= path < @subject.paths.size }
  claim every number, path in @subject.paths {
    result.has(number) == ends_with(@subject.words[state], path)
  }

  var found = List<Int>(), next = @longest_match[state]
  spec paths = @subject.paths
  spec var rest: [Int] = @subject.words[state]
  while next is some(number) {
    invariant is_longest(widened(next), paths, rest)
      and every path in found { 0 <= path < paths.size }
    invariant every each, path in paths {
      ends_with(@subject.words[state], path) == (found.has(each) or ends_with(rest, path))
    }

    spec rest = paths[number][1..]
    found.push(number)
    next = @shorter_match[number]
  }

  found
}
