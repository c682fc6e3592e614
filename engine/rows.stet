// Lists that share their parts. A long row is two numbered halves, which never change, so a row
// that differs from another in a few places takes little more memory.

// The longest row that isn't split.
const most_whole = 16

pub type Row = whole(List<u32>) | split(left: u32, right: u32, left_size: u32)

// Where the halves of some rows are kept.
pub type Halves {
  pub readonly rows: List<Row> = [],
  pub readonly items: ProofOnly<List<List<u32>>> = proof_only([]),  // What each one stands for.
}
  claim @items.size == @rows.size and every half, row in @rows {
    has_halves_in(row, @items[..half]) and @items[half] == items_of(row, @items)
  }

pub spec fn has_halves_in(row: Row, halves: [List<u32>]) -> Bool {
  :split(left, right, left_size) = row else return true
  left < halves.size and right < halves.size and halves[left].size == left_size
}

pub spec fn items_of(row: Row, halves: [List<u32>]) -> [u32] {
  match row {
    :whole(items) => items
    :split(left, right, _) => if left < halves.size and right < halves.size {
      halves[left] + halves[right]
    } else {
      []
    }
  }
}

pub fn Halves.new() -> Halves { Halves {} }

pub fn Halves.row_of(edit self, items: [u32]) -> Row {
  claim (old @items).is_prefix_of(@items)
  claim has_halves_in(result, @items) and items_of(result, @items) == items
  decreases items.size

  if items.size <= most_whole { return :whole(items) }
  left_size = items.size / 2
  left = @row_of(items[..left_size])
  right = @row_of(items[left_size..])
  :split(@add(left), @add(right), u32(left_size))
}

fn Halves.add(edit self, take row: Row) -> u32 {
  proved require has_halves_in(row, @items)
  claim result == old @items.size and @items == old @items + [items_of(old row, old @items)]

  @items = proof_only(@items + [items_of(row, @items)])
  @rows.push(row)
  u32(@rows.size - 1)
}

pub fn Halves.get(self, row: Row, at: Int) -> u32 {
  proved require has_halves_in(row, @items)
  claim items_of(row, @items).get(at) == result

  match row {
    :whole(items) => items[at]

    // allow(may-not-terminate): each call goes to a row of half the size.
    :split(left, _, left_size) if at < left_size => @get(@rows[left], at)
    :split(_, right, left_size) => @get(@rows[right], at - left_size)
  }
}

pub data Change { at: u32, item: u32 }

pub spec fn are_in_order(changes: [Change]) -> Bool {
  every later in 0..changes.size {
    every earlier in 0..later { changes[earlier].at < changes[later].at }
  }
}

// Whether `after` is `before` with the changes, whose places count its first item as `first`.
pub spec fn is_changed(after: [u32], before: [u32], changes: [Change], first: Int) -> Bool {
  after.size == before.size
    and (every change in changes { after.get(change.at - first) == change.item })
    and every at, item in before {
      after[at] == item or any change in changes { change.at == first + at }
    }
}

// Returns a row that's like this one, but for the changes.
pub fn Halves.changed(edit self, take row: Row, changes: [Change], first: Int = 0) -> Row {
  proved require has_halves_in(row, @items) and are_in_order(changes)
  claim (old @items).is_prefix_of(@items) and has_halves_in(result, @items)
  claim is_changed(items_of(result, @items), items_of(old row, old @items), changes, first)

  match edit row {
    :whole(items) => for change in changes { items[change.at - first] = change.item }
    :split(left, right, left_size) => {
      cut = changes.partition_point(change => change.at < first + left_size)
      left = @changed_half(left, changes[..cut], first)
      right = @changed_half(right, changes[cut..], first + left_size)
    }
  }

  row
}

fn Halves.changed_half(edit self, half: u32, changes: [Change], first: Int) -> u32 {
  proved require half < @items.size and are_in_order(changes)
  claim (old @items).is_prefix_of(@items)
  claim result < @items.size and is_changed(@items[result], @items[half], changes, first)

  if changes.is_empty() { return half }

  // allow(may-not-terminate): each call goes to a row of half the size.
  row = @changed(@rows[half], changes, first)
  @add(row)
}
