// Sets of positions in a short list. Each is a number with a bit for each position, so it can be
// the index of a table, where it comes after all of its own subsets.

pub const max_size = 12

pub type Count = Int where 0 <= it <= max_size
pub type Position = Int where 0 <= it < max_size
pub type Subset = Int where 0 <= it < 1 << max_size

pub fn all_of(count: Count) -> Subset {
  claim every position: Position { has(result, position) == (position < count) }
  claim count_below(result, count) == count

  (1 << count) - 1
}

pub fn has(subset: Subset, position: Position) -> Bool { (subset & (1 << position)) != 0 }

pub fn without(subset: Subset, position: Position) -> Subset {
  claim every other: Position {
    has(result, other) == (has(subset, other) and other != position)
  }

  claim every end: Count {
    if position < end and has(subset, position) {
      count_below(result, end) == count_below(subset, end) - 1
    }
  }

  subset & ~(1 << position)
}

pub fn difference(subset: Subset, removed: Subset) -> Subset { subset & ~removed }

pub spec fn count_below(subset: Subset, end: Count) -> Int {
  claim result >= 0
  claim if result == 0 {
    every position in 0..end { not has(subset, position) }
  }

  if end == 0 { return 0 }
  count_below(subset, end - 1) + if has(subset, end - 1) { 1 } else { 0 }
}
