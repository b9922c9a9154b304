// Connects the obstacles that the sieve works on with the conditions that its claims speak of.
part of sieve

// Some run of this length has none of the first `count` conditions as an obstacle.
spec fn gets_through(obstacles: [Condition?], minutes: Int, count: Int) -> Bool {
  any first in 0..obstacles.size { run_gets_through(obstacles, first, first + minutes, count) }
}

spec fn run_gets_through(obstacles: [Condition?], first: Int, last: Int, count: Int) -> Bool {
  0 <= first <= last < obstacles.size and every minute in first..=last {
    if obstacles[minute] is some(obstacle) { Int(obstacle) >= count }
  }
}

spec fn is_longest_through(longest: Run?, obstacles: [Condition?], count: Int) -> Bool {
  (if longest is some(run) { run_gets_through(obstacles, run.first, run.last, count) })
    and every first in 0..obstacles.size {
      every last in first..obstacles.size {
        if run_gets_through(obstacles, first, last, count) {
          longest is some(run) and last - first <= run.last - run.first
        }
      }
    }
}

// Each minute's first obstacle is enough to tell which runs survive.
proof fn obstacles_tell(
  criteria: Criteria,
  track: [Sample],
  obstacles: [Condition?],
  minutes: Int,
  count: Int,
) {
  require obstacles.size == track.size
  require every minute, sample in track { obstacles[minute] == criteria.obstacle(sample) }

  claim gets_through(obstacles, minutes, count) == survives(criteria, track, minutes, count)
}

proof fn longest_tells(
  criteria: Criteria,
  track: [Sample],
  obstacles: [Condition?],
  longest: Run?,
  count: Int,
) {
  require obstacles.size == track.size
  require every minute, sample in track { obstacles[minute] == criteria.obstacle(sample) }
  require is_longest_through(longest, obstacles, count)

  claim is_longest(longest, criteria, track, count)
}
