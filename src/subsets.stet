// Sets of positions in a short list. Each is a number with a bit for each position, so it can be
// the index of a table, where it comes after all of its own subsets.

pub const max_size = 12

pub type Count = Int where 0 <= it <= max_size
pub type Position = Int where 0 <= it < max_size
pub type Subset = Int where 0 <= it < 1 << max_size

pub fn all_of(count: Count) -> Subset {
  claim every position: Position { has(result, position) == (position < count) }
  claim count_below(result, count) == count

  (1 << count) - 1
}

pub fn has(subset: Subset, position: Position) -> Bool { (subset & (1 << position)) != 0 }

pub fn without(subset: Subset, position: Position) -> Subset {
  claim if has(subset, position) { result < subset }
  claim every other: Position {
    has(result, other) == (has(subset, other) and other != position)
  }

  claim every end: Count {
    if position < end and has(subset, position) {
      count_below(result, end) == count_below(subset, end) - 1
    }
  }

  subset & ~(1 << position)
}

pub fn difference(subset: Subset, removed: Subset) -> Subset {
  claim result <= subset
  claim every position: Position {
    has(result, position) == (has(subset, position) and not has(removed, position))
  }

  subset & ~removed
}

pub spec fn count_below(subset: Subset, end: Count) -> Int {
  claim result >= 0
  claim if result == 0 {
    every position in 0..end { not has(subset, position) }
  }

  if end == 0 { return 0 }
  count_below(subset, end - 1) + if has(subset, end - 1) { 1 } else { 0 }
}

// Returns the positions at which the list is true.
pub spec fn of(members: [Bool]) -> Subset {
  require members.size <= max_size

  claim result <= all_of(members.size)
  claim every position, is_member in members { has(result, position) == is_member }

  is_member = members.last() else return 0
  last = members.size - 1
  with_top(of(members[..last]), last, is_member)
}

spec fn with_top(lower: Subset, top: Position, is_member: Bool) -> Subset {
  require lower <= all_of(top)

  claim result <= all_of(top + 1) and has(result, top) == is_member
  claim every position in 0..top { has(result, position) == has(lower, position) }

  if is_member { lower | (1 << top) } else { lower }
}

pub proof fn has_a_member(subset: Subset, count: Count) {
  require 0 < subset <= all_of(count)

  claim any position in 0..count { has(subset, position) }

  if not has(subset, count - 1) { has_a_member(subset, count - 1) }
}
