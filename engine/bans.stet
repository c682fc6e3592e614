// Finds impossible sequences in a walk, by its nodes' names. This shares nothing with the tracker,
// so it can judge the walks that were built with one.

pub type Bans { sequences: Set<List<Text>>, sizes: Set<Size> }

pub fn Bans.new(sequences: [List<Text>]) -> Bans {
  var bans = Bans { sequences: Set(), sizes: Set() }
  for sequence in sequences {
    bans.sequences.add(sequence)
    bans.sizes.add(sequence.size)
  }

  bans
}

// Returns one of the sequences that the walk contains, if it has any.
pub fn Bans.find_in(self, steps: [Text]) -> List<Text>? {
  for size in @sizes {
    for at in 0..steps.size - size + 1 {
      if @sequences.has(steps[at..at + size]) { return copy steps[at..at + size] }
    }
  }

  none
}
