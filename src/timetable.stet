// Fits objects into slots of one length, at one telescope.
//
// An object may have several windows, so no simple order, such as by closing time, always finds a
// fit. The search covers every order instead, by working out one time for each subset of them.
import ./subsets { Position, Subset }

part lemmas/timetable

// An object is known by its row, which is its position in the catalog.
pub data Timetable {
  minutes: Size,  // The length of the session.
  slot_length: Size,
  can_start: List<List<Bool>>,  // Whether each row's slot may start at each sampled minute.
}

pub data Turn { row: Size, start: Size }

// Returns whether one more slot could start at each minute, with these rows arranged around it. One
// search thus answers for every object in the catalog.
pub fn Timetable.room_beside(self, rows: [Size]) -> List<Bool> {
  proved require are_distinct(rows)

  // No room is missed, however the rows would have to be arranged.
  claim every starts: Arrangement {
    if @is_possible(starts) and places_all(starts, rows) {
      has_room_for_others(result, rows, starts)
    }
  }

  (ends, deadlines) = (@earliest_ends(rows), @latest_starts(rows))
  all = subsets.all_of(rows.size)
  var room = List.filled(@minutes + 1, false)
  for earlier in 0..all + 1 {
    invariant every done in 0..earlier {
      @has_gap(room, ends[done], deadlines[subsets.difference(all, done)])
    }

    from = ends[earlier] else continue
    deadline = deadlines[subsets.difference(all, earlier)] else continue
    for start in from..deadline - @slot_length + 1 { room[start] = true }
  }

  prove every starts: Arrangement {
    if @is_possible(starts) and places_all(starts, rows) { has_room_for_others(room, rows, starts) }
  } by {
    gaps_miss_nothing(self, rows, ends, deadlines, room, starts)
  }

  room
}

pub fn Timetable.fits_in(self, room: [Bool], row: Size) -> Bool {
  claim if not result {
    every minute, is_free in room { not (is_free and @allows(row, minute)) }
  }

  for minute, can in @can_start[row] {
    if can and room[minute] { return true }
  }

  false
}

// Gives a turn to each of these rows, which have to fit. Each starts as early as it can while the
// rest still fit after it, and a tie goes to the row that's given first.
pub fn Timetable.arrange(self, rows: [Size]) -> List<Turn> {
  claim result.size == rows.size
  claim every row in rows {
    any turn in result { turn.row == row }
  }

  claim every turn in result { rows.has(turn.row) and @allows(turn.row, turn.start) }
  claim every later in 0..result.size {
    every earlier in 0..later {
      result[earlier].start + @slot_length <= result[later].start
        and if are_distinct(rows) { result[earlier].row != result[later].row }
    }
  }

  deadlines = @latest_starts(rows)
  var turns = List<Turn>(), waiting = subsets.all_of(rows.size), now: Size = 0
  for done in 0..rows.size {
    invariant subsets.count_below(waiting, rows.size) == rows.size - done
    invariant every position, row in rows {
      subsets.has(waiting, position) or any turn in turns { turn.row == row }
    }

    invariant every turn in turns {
      rows.has(turn.row) and @allows(turn.row, turn.start) and turn.start + @slot_length <= now
    }

    invariant if are_distinct(rows) {
      every position, row in rows {
        if subsets.has(waiting, position) {
          every turn in turns { turn.row != row }
        }
      }
    }

    (position, start) = @next_turn(rows, deadlines, waiting, now) else panic("the rows fit")
    turns.push(Turn { row: rows[position], start })
    waiting = subsets.without(waiting, position)
    now = start + @slot_length
  }

  turns
}

fn Timetable.next_turn(
  self,
  rows: [Size],
  deadlines: [Size?],
  waiting: Subset,
  now: Size,
) -> (Position, Size)? {
  claim if result is some((position, start)) {
    position < rows.size
      and subsets.has(waiting, position)
      and start >= now
      and @allows(rows[position], start)
  }

  var best: (Position, Size)? = none
  for position, row in rows {
    if not subsets.has(waiting, position) { continue }
    start = @first_start(row, now) else continue
    deadline = deadlines[subsets.without(waiting, position)] else continue
    if start + @slot_length > deadline { continue }
    if best is some((_, soonest)) and soonest <= start { continue }
    best = (position, start)
  }

  best
}

// For each subset of the rows, returns the latest that its first slot can start, or none if it
// doesn't fit.
fn Timetable.latest_starts(self, rows: [Size]) -> List<Size?> {
  claim result.size == subsets.all_of(rows.size) + 1 and @are_latest(rows, result)

  var latest: List<Size?> = [@minutes]
  for subset in 1..subsets.all_of(rows.size) + 1 {
    // Each answer depends only on smaller subsets, which are already in the table.
    invariant latest.size == subset and @are_latest(rows, latest)

    latest.push(@latest_start(rows, subset, latest))
  }

  latest
}

// Tries each member as the first, given the answers for the smaller subsets.
fn Timetable.latest_start(self, rows: [Size], subset: Subset, latest: [Size?]) -> Size? {
  claim every position, row in rows {
    if subsets.has(subset, position) {
      subsets.without(subset, position) < latest.size
        and @starts_no_later(row, latest[subsets.without(subset, position)], result)
    }
  }

  var best: Size? = none
  for position, row in rows {
    if not subsets.has(subset, position) { continue }
    deadline = latest[subsets.without(subset, position)] else continue
    start = @last_start(row, deadline) else continue
    best = max(start, best else start)
  }

  best
}

// For each subset of the rows, returns the earliest that its last slot can end, or none if it
// doesn't fit.
fn Timetable.earliest_ends(self, rows: [Size]) -> List<Size?> {
  claim result.size == subsets.all_of(rows.size) + 1 and @are_earliest(rows, result)

  var earliest: List<Size?> = [0]
  for subset in 1..subsets.all_of(rows.size) + 1 {
    earliest.push(@earliest_end(rows, subset, earliest))
  }

  earliest
}

// Tries each member as the last, given the answers for the smaller subsets.
fn Timetable.earliest_end(self, rows: [Size], subset: Subset, earliest: [Size?]) -> Size? {
  claim every position, row in rows {
    if subsets.has(subset, position) {
      subsets.without(subset, position) < earliest.size
        and @ends_no_earlier(row, earliest[subsets.without(subset, position)], result)
    }
  }

  var best: Size? = none
  for position, row in rows {
    if not subsets.has(subset, position) { continue }
    from = earliest[subsets.without(subset, position)] else continue
    end = (@first_start(row, from) else continue) + @slot_length
    best = min(end, best else end)
  }

  best
}

pub fn Timetable.first_start(self, row: Size, from: Size) -> Size? {
  claim every start: Size {
    if @allows(row, start) and start >= from { result is some(first) and first <= start }
  }

  from + try @can_start[row][from..].find(true)
}

// Returns the start of the row's last slot that ends by the deadline.
pub fn Timetable.last_start(self, row: Size, deadline: Size) -> Size? {
  claim every start: Size {
    if @allows(row, start) and start + @slot_length <= deadline {
      result is some(last) and start <= last
    }
  }

  if deadline < @slot_length { return none }
  @can_start[row][..deadline - @slot_length + 1].find_last_where(can => can)
}

pub spec fn Timetable.allows(self, row: Int, start: Int) -> Bool {
  0 <= row < @can_start.size and 0 <= start < @can_start[row].size and @can_start[row][start]
}

pub spec fn are_distinct(rows: [Size]) -> Bool {
  every later in 0..rows.size {
    every earlier in 0..later { rows[earlier] != rows[later] }
  }
}

// Any way at all to give out slots: a start for each row of the catalog that gets one.
pub type Arrangement = List<Size?>

pub spec fn places(starts: [Size?], row: Int) -> Bool {
  0 <= row < starts.size and starts[row] is not none
}

pub spec fn places_all(starts: [Size?], rows: [Size]) -> Bool {
  every row in rows { places(starts, row) }
}

pub spec fn has_no_overlap(starts: [Size?], slot_length: Int) -> Bool {
  every one in 0..starts.size {
    every other in 0..starts.size {
      if one != other and starts[one] is some(a) and starts[other] is some(b) {
        a + slot_length <= b or b + slot_length <= a
      }
    }
  }
}

pub spec fn Timetable.is_possible(self, starts: [Size?]) -> Bool {
  has_no_overlap(starts, @slot_length) and every row, start in starts {
    if start is some(minute) { @allows(row, minute) and minute + @slot_length <= @minutes }
  }
}

pub spec fn has_room_for_others(room: [Bool], rows: [Size], starts: [Size?]) -> Bool {
  every other, start in starts {
    if start is some(minute) and not rows.has(other) { minute < room.size and room[minute] }
  }
}
