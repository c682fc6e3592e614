// Terms for claims about sequences of nodes, whether those are names or numbers.

pub spec fn is_at<T: Exact>(steps: [T], sequence: [T], at: Int) -> Bool {
  0 <= at <= steps.size - sequence.size and steps[at..at + sequence.size] == sequence
}

pub spec fn is_first_at<T: Exact>(steps: [T], sequence: [T], at: Int) -> Bool {
  is_at(steps, sequence, at) and every earlier in 0..at { not is_at(steps, sequence, earlier) }
}

// Whether the steps have all of the sequence's nodes in a row.
pub spec fn contains<T: Exact>(steps: [T], sequence: [T]) -> Bool {
  any at in 0..steps.size + 1 { is_at(steps, sequence, at) }
}

pub spec fn avoids<T: Exact>(steps: [T], sequences: [List<T>]) -> Bool {
  every sequence in sequences { not contains(steps, sequence) }
}

// No node comes twice, except that the last may be the first.
pub spec fn is_simple<T: Exact>(path: [T]) -> Bool {
  every later in 0..path.size {
    every earlier in 0..later {
      path[earlier] != path[later] or (earlier == 0 and later == path.size - 1)
    }
  }
}
