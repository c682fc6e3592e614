// Finds impossible sequences in a walk, by its nodes' names. This shares nothing with the tracker,
// so it can judge the walks that were built with one.

import ./sequences { avoids, is_at }

// The sets let a search take one lookup for each size, however many sequences there are.
pub type Bans {
  pub readonly listed: List<List<Text>>,
  sequences: Set<List<Text>>,
  sizes: Set<Size>,
}
  claim every sequence in @listed { @sequences.has(sequence) and @sizes.has(sequence.size) }
  claim every sequence in @sequences { @listed.has(sequence) }

pub fn Bans.new(listed: [List<Text>]) -> Bans {
  claim result.listed == listed

  Bans { listed, sequences: Set.of(listed), sizes: Set.of(listed.map(sequence => sequence.size)) }
}

// Returns one of the sequences that the walk contains, if it has any.
pub fn Bans.find_in(self, steps: [Text]) -> List<Text>? {
  claim (result is none) == avoids(steps, @listed)

  for size in @sizes {
    invariant every sequence in @listed {
      _rest.has(sequence.size) or every at in 0..steps.size + 1 { not is_at(steps, sequence, at) }
    }

    for at in 0..steps.size - size + 1 {
      invariant every sequence in @listed {
        sequence.size != size or every earlier in 0..at { not is_at(steps, sequence, earlier) }
      }

      if @sequences.has(steps[at..at + size]) { return copy steps[at..at + size] }
    }
  }

  none
}
