// Shows that the tables of subsets do at least as well as any arrangement, so they miss no room.
part of timetable

// No slot of this row that ends by the deadline starts later than `latest`.
spec fn Timetable.starts_no_later(self, row: Size, deadline: Size?, latest: Size?) -> Bool {
  every start: Size {
    if @allows(row, start) and deadline is some(end) and start + @slot_length <= end {
      latest is some(best) and start <= best
    }
  }
}

// No slot of this row that starts at `from` or after it ends earlier than `earliest`.
spec fn Timetable.ends_no_earlier(self, row: Size, from: Size?, earliest: Size?) -> Bool {
  every start: Size {
    if @allows(row, start) and from is some(free) and start >= free {
      earliest is some(best) and best <= start + @slot_length
    }
  }
}

spec fn Timetable.are_latest(self, rows: [Size], latest: [Size?]) -> Bool {
  rows.size <= subsets.max_size
    and 0 < latest.size <= 1 << subsets.max_size
    and latest[0] == @minutes
    and every subset in 1..latest.size {
      every position, row in rows {
        if subsets.has(subset, position) {
          @starts_no_later(row, latest[subsets.without(subset, position)], latest[subset])
        }
      }
    }
}

spec fn Timetable.are_earliest(self, rows: [Size], earliest: [Size?]) -> Bool {
  rows.size <= subsets.max_size
    and 0 < earliest.size <= 1 << subsets.max_size
    and earliest[0] == 0
    and every subset in 1..earliest.size {
      every position, row in rows {
        if subsets.has(subset, position) {
          @ends_no_earlier(row, earliest[subsets.without(subset, position)], earliest[subset])
        }
      }
    }
}

// There's room for every slot between these two times.
spec fn Timetable.has_gap(self, room: [Bool], from: Size?, deadline: Size?) -> Bool {
  if from is some(first) and deadline is some(end) {
    every start in first..end - @slot_length + 1 { start < room.size and room[start] }
  }
}

// These are the starts of the rows, by position, in some arrangement that's possible.
spec fn Timetable.are_times(self, rows: [Size], times: [Size]) -> Bool {
  times.size == rows.size
    and (every position, time in times {
      @allows(rows[position], time) and time + @slot_length <= @minutes
    })
    and every one, a in times {
      every other, b in times {
        one == other or a + @slot_length <= b or b + @slot_length <= a
      }
    }
}

// Returns the member below `end` whose time is first, or last.
spec fn outermost(times: [Size], subset: Subset, end: subsets.Count, is_first: Bool) -> Position? {
  require end <= times.size

  claim if result is some(best) { best < end and subsets.has(subset, best) }
  claim every position in 0..end {
    if subsets.has(subset, position) {
      result is some(best)
        and if is_first { times[best] <= times[position] } else { times[best] >= times[position] }
    }
  }

  if end == 0 { return none }
  lower = outermost(times, subset, end - 1, is_first)
  if not subsets.has(subset, end - 1) { return lower }
  if lower is some(best) and (times[best] <= times[end - 1]) == is_first { best } else { end - 1 }
}

// Take away the member that's first. The rest start after it ends, and so can by the table.
proof fn none_starts_later(
  timetable: Timetable,
  rows: [Size],
  latest: [Size?],
  times: [Size],
  subset: Subset,
  from: Int,
) {
  require timetable.are_latest(rows, latest), timetable.are_times(rows, times)
  require subset < latest.size, subset <= subsets.all_of(rows.size), from <= timetable.minutes
  require every position, time in times {
    if subsets.has(subset, position) { from <= time }
  }

  decreases subset

  claim latest[subset] is some(best) and from <= best

  if subset == 0 { return }
  subsets.has_a_member(subset, rows.size)
  if outermost(times, subset, rows.size, true) is some(first) {
    rest = subsets.without(subset, first)
    none_starts_later(timetable, rows, latest, times, rest, times[first] + timetable.slot_length)
  }
}

// The same, from the other end.
proof fn none_ends_earlier(
  timetable: Timetable,
  rows: [Size],
  earliest: [Size?],
  times: [Size],
  subset: Subset,
  deadline: Size,
) {
  require timetable.are_earliest(rows, earliest), timetable.are_times(rows, times)
  require subset < earliest.size, subset <= subsets.all_of(rows.size)
  require every position, time in times {
    if subsets.has(subset, position) { time + timetable.slot_length <= deadline }
  }

  decreases subset

  claim earliest[subset] is some(best) and best <= deadline

  if subset == 0 { return }
  subsets.has_a_member(subset, rows.size)
  if outermost(times, subset, rows.size, false) is some(last) {
    rest = subsets.without(subset, last)
    none_ends_earlier(timetable, rows, earliest, times, rest, times[last])
  }
}

spec fn Timetable.has_every_gap(
  self,
  rows: [Size],
  ends: [Size?],
  deadlines: [Size?],
  room: [Bool],
) -> Bool {
  @are_earliest(rows, ends)
    and @are_latest(rows, deadlines)
    and ends.size == subsets.all_of(rows.size) + 1
    and deadlines.size == ends.size
    and every earlier in 0..ends.size {
      @has_gap(
        room,
        ends[earlier],
        deadlines[subsets.difference(subsets.all_of(rows.size), earlier)],
      )
    }
}

// Another slot splits the rows into those before it and those after it, and is in that gap.
proof fn slot_is_in_a_gap(
  timetable: Timetable,
  rows: [Size],
  ends: [Size?],
  deadlines: [Size?],
  room: [Bool],
  times: [Size],
  start: Size,
) {
  require timetable.has_every_gap(rows, ends, deadlines, room), timetable.are_times(rows, times)
  require start + timetable.slot_length <= timetable.minutes
  require every time in times {
    time + timetable.slot_length <= start or start + timetable.slot_length <= time
  }

  claim start < room.size and room[start]

  earlier = subsets.of(times.map(time => time + timetable.slot_length <= start))
  later = subsets.difference(subsets.all_of(rows.size), earlier)
  none_ends_earlier(timetable, rows, ends, times, earlier, start)
  none_starts_later(timetable, rows, deadlines, times, later, start + timetable.slot_length)
  prove timetable.has_gap(room, ends[earlier], deadlines[later])
}

proof fn gaps_miss_nothing(
  timetable: Timetable,
  rows: [Size],
  ends: [Size?],
  deadlines: [Size?],
  room: [Bool],
  starts: [Size?],
) {
  require timetable.has_every_gap(rows, ends, deadlines, room)
  require are_distinct(rows), timetable.is_possible(starts), places_all(starts, rows)

  claim has_room_for_others(room, rows, starts)

  times = rows.map(row => start_of(starts, row))
  prove every other, start in starts {
    if start is some(minute) and not rows.has(other) { minute < room.size and room[minute] }
  } by {
    slot_is_in_a_gap(timetable, rows, ends, deadlines, room, times, start_of(starts, other))
  }
}

spec fn start_of(starts: [Size?], row: Int) -> Size {
  if places(starts, row) and starts[row] is some(minute) { minute } else { 0 }
}
