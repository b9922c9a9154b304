// A fuller moon in the guide's rows is a fuller moon at every time between them.
part of almanac

// The rows are the same, except that each of the first is at least as fully lit.
pub spec fn only_has_a_fuller_moon(bright: [MoonRow], dim: [MoonRow]) -> Bool {
  bright.size == dim.size and every i, row in bright {
    identical(row, MoonRow { ..dim[i], percent_lit: row.percent_lit })
      and row.percent_lit >= dim[i].percent_lit
  }
}

pub spec fn Moon.is_only_fuller_than(self, other: Moon) -> Bool {
  identical(@direction, other.direction) and @percent_lit >= other.percent_lit
}

spec fn Row.is_only_fuller_than(self, other: Row) -> Bool {
  @time == other.time and identical(@position, other.position) and @percent_lit >= other.percent_lit
}

// Each row of either has its match in the other.
spec fn are_only_fuller(bright: [Row], dim: [Row]) -> Bool {
  (every more in bright {
    any less in dim { more.is_only_fuller_than(less) }
  })
    and every less in dim {
      any more in bright { more.is_only_fuller_than(less) }
    }
}

pub spec fn MoonTable.is_only_fuller_than(self, other: MoonTable) -> Bool {
  are_only_fuller(@rows, other.rows)
}

pub proof fn fuller_rows_make_a_fuller_table(dim: [MoonRow], bright: [MoonRow]) {
  require only_has_a_fuller_moon(bright, dim)

  claim if MoonTable(dim) returns less and MoonTable(bright) returns more {
    more.is_only_fuller_than(less)
  }
}

pub proof fn fuller_table_gives_a_fuller_moon(
  dim: MoonTable,
  bright: MoonTable,
  location: Location,
  at: Moment,
) {
  require bright.is_only_fuller_than(dim)

  claim if dim.seen_from(location, at) returns less
      and bright.seen_from(location, at) returns more {
    more.is_only_fuller_than(less)
  }

  fuller_rows_give_a_fuller_row(dim.rows, bright.rows, at)
}

proof fn fuller_rows_give_a_fuller_row(dim: [Row], bright: [Row], at: Moment) {
  require are_in_order(dim), are_in_order(bright), are_only_fuller(bright, dim)

  claim if row_at(dim, :moon, at) returns less and row_at(bright, :moon, at) returns more {
    more.is_only_fuller_than(less)
  }

  rows_line_up(dim, bright, dim.size)
  next = dim.partition_point(row => row.time <= at)
  if 0 < next < dim.size {
    share = (at - dim[next - 1].time).float_seconds()
      / (dim[next].time - dim[next - 1].time).float_seconds()
    if 0.0 <= share <= 1.0 {
      blend_keeps_order(
        dim[next - 1].percent_lit,
        dim[next].percent_lit,
        bright[next - 1].percent_lit,
        bright[next].percent_lit,
        share,
      )
    }
  }
}

// Sorting leaves each row in the same place as its match.
proof fn rows_line_up(dim: [Row], bright: [Row], count: Int) {
  require are_in_order(dim),
    are_in_order(bright),
    are_only_fuller(bright, dim),
    0 <= count <= dim.size

  claim count <= bright.size and every i in 0..count { bright[i].is_only_fuller_than(dim[i]) }
  claim if count == dim.size { count == bright.size }

  if count > 0 { rows_line_up(dim, bright, count - 1) }
}

proof fn blend_keeps_order(
  from: Percent,
  to: Percent,
  more_from: Percent,
  more_to: Percent,
  share: Share,
) {
  require from <= more_from, to <= more_to

  claim blend(from, to, share) <= blend(more_from, more_to, share)
}
