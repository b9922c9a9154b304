// Sets of positions in a short list. Each is a number with a bit for each position, so it can be
// the index of a table, where it comes after all of its own subsets.

pub const max_size = 12

pub type Count = Int where 0 <= it <= max_size
pub type Position = Int where 0 <= it < max_size
pub type Subset = Int where 0 <= it < 1 << max_size

pub fn all_of(count: Count) -> Subset { (1 << count) - 1 }

pub fn has(subset: Subset, position: Position) -> Bool { (subset & (1 << position)) != 0 }

pub fn without(subset: Subset, position: Position) -> Subset { subset & ~(1 << position) }

pub fn difference(subset: Subset, removed: Subset) -> Subset { subset & ~removed }
