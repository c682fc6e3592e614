// Drops the walks that add no coverage.

part of testwalks

spec fn Walk.lists(self, requirement: Int) -> Bool {
  any cover in @covers { cover.requirement == requirement }
}

spec fn any_lists(walks: [Walk], requirement: Int) -> Bool {
  any walk in walks { walk.lists(requirement) }
}

// Whether one of the walks covers something that no other does, new or already run.
spec fn is_needed(index: Int, walks: [Walk], already_run: [Walk]) -> Bool {
  any cover in walks[index].covers {
    not any_lists(already_run, cover.requirement)
      and every other, walk in walks { other == index or not walk.lists(cover.requirement) }
  }
}

// Keeps a walk only if it's the last chance for a requirement that's still uncovered.
fn without_spares(walks: [Walk], already_run: [Walk]) -> List<Walk> {
  claim every index in 0..result.size { is_needed(index, result, already_run) }
  claim every walk in result { walks.has(walk) }
  claim every requirement: Size {
    if any_lists(walks, requirement) {
      any_lists(result, requirement) or any_lists(already_run, requirement)
    }
  }

  last_chance = last_walks(walks)
  var kept = List<Walk>(), covered = covered_by(already_run)
  spec var reasons: [Size] = []  // The requirement that each walk was kept for.
  for index, walk in walks {
    invariant every requirement: Size {
      covered.has(requirement)
        == (any_lists(kept, requirement) or any_lists(already_run, requirement))
    }

    invariant every requirement, last in last_chance { last >= index or covered.has(requirement) }
    invariant reasons.size == kept.size
    invariant every reason in reasons {
      not any_lists(already_run, reason) and last_chance.get(reason) is some(last) and last < index
    }

    invariant every i, reason in reasons {
      every j, other in kept { other.lists(reason) == (i == j) }
    }

    needed = walk.covers.first_where(cover => {
      last_chance.get(cover.requirement) == index and not covered.has(cover.requirement)
    })

    if needed is some(cover) {
      add_covers(edit covered, walk)
      kept.push(walk)
      spec reasons = reasons + [cover.requirement]
    }
  }

  kept
}

// Maps each requirement to the index of the last walk that covers it.
fn last_walks(walks: [Walk]) -> Map<Size, Int> {
  claim every requirement, index in result {
    0 <= index < walks.size and walks[index].lists(requirement)
  }

  claim every index, walk in walks {
    every cover in walk.covers {
      result.get(cover.requirement) is some(last) and last >= index
    }
  }

  var last = Map<Size, Int>()
  for index, walk in walks {
    for cover in walk.covers { last[cover.requirement] = index }
  }

  last
}

fn covered_by(walks: [Walk]) -> Set<Size> {
  claim every requirement: Size { result.has(requirement) == any_lists(walks, requirement) }

  var covered = Set<Size>()
  for walk in walks { add_covers(edit covered, walk) }
  covered
}

fn add_covers(edit covered: Set<Size>, walk: Walk) {
  claim every requirement: Size {
    covered.has(requirement) == ((old covered).has(requirement) or walk.lists(requirement))
  }

  for cover in walk.covers { covered.add(cover.requirement) }
}
