// Sifts an object's track for windows, or else names the condition that leaves it without one.
//
// Different conditions may spoil different minutes. So they're applied one after another, and the
// limit is the one that takes away the last run that was long enough.
import ./conditions { Condition, Criteria, gets_past }
import ./night { Sample }
import ./runs { Run }

part lemmas/sieve

pub type Outcome = windows(List<Run>) | limited(Limit)

pub type Limit =
  | short_session  // The whole session is shorter than the group needs.
  | unmet(Unmet)

pub data Unmet {
  condition: Condition,
  longest_run: Run?,  // The most that's left once this condition is applied.

  // The first later condition that fails at some minute of that run. If there's a run and this is
  // none, the run is only too short.
  also: Condition?,

  // An example: of the minutes at which this is the obstacle, the one with the object highest.
  minute: Size,
  sample: Sample,
}

pub fn sift(criteria: Criteria, track: [Sample], minutes: Size) -> Outcome {
  claim (result is :windows(_)) == has_window(criteria, track, minutes)
  claim if result is :windows(windows) {
    not windows.is_empty() and every window in windows {
      is_clear(criteria, track, window.first, window.last) and window.minutes() >= minutes
    }
  }

  claim if result is :windows(windows) {
    misses_nothing(windows, criteria, track, minutes) and runs.are_in_order(windows)
  }

  claim if result is :limited(limit) { limit.is_true_of(criteria, track, minutes) }
  claim if result is :limited(:unmet(unmet)) { unmet.has_true_evidence(criteria, track) }
  claim if result is :limited(:unmet(unmet)) { unmet.tells_what_else_fails(criteria, track) }
  claim if result is :limited(limit) and limit.blames_the_moon() {
    has_window_but_for_the_moon(criteria, track, minutes)
  }

  if track.size <= minutes { return :limited(:short_session) }

  obstacles = track.map(sample => criteria.obstacle(sample))
  windows = runs.lasting(obstacles.map(obstacle => obstacle is none), minutes)
  prove if windows.first() is some(window) {
    is_clear(criteria, track, window.first, window.first + minutes)
  }

  if not windows.is_empty() { return :windows(windows) }

  condition = limiting_condition(obstacles, minutes)
  proof obstacles_tell(criteria, track, obstacles, minutes, Int(condition) + 1)
  minute = highest_blocked(track, obstacles, condition)
  longest_run = longest_past(obstacles, condition)
  proof longest_tells(criteria, track, obstacles, longest_run, Int(condition) + 1)
  also = if longest_run is some(run) { first_obstacle_in(obstacles, run) } else { none }
  :limited(:unmet(Unmet { condition, longest_run, also, minute, sample: track[minute] }))
}

fn limiting_condition(obstacles: [Condition?], minutes: Size) -> Condition {
  require obstacles.size > minutes

  claim gets_through(obstacles, minutes, Int(result))
  claim not gets_through(obstacles, minutes, Int(result) + 1)

  for count, condition in Condition.all {
    // The conditions that have been applied so far still leave a run that's long enough.
    invariant gets_through(obstacles, minutes, count)

    if runs_past(obstacles, condition, minutes).is_empty() { return condition }
  }

  panic("an object with no window has a limit")
}

fn runs_past(obstacles: [Condition?], condition: Condition, minutes: Size) -> List<Run> {
  claim result.is_empty() == not gets_through(obstacles, minutes, Int(condition) + 1)

  runs.lasting(obstacles.map(obstacle => gets_past(obstacle, condition)), minutes)
}

fn longest_past(obstacles: [Condition?], condition: Condition) -> Run? {
  claim is_longest_through(result, obstacles, Int(condition) + 1)

  usable = obstacles.map(obstacle => gets_past(obstacle, condition))
  runs.lasting(usable, 0).max_by(run => run.minutes())
}

// Goes by the order of the conditions, and not of the minutes.
fn first_obstacle_in(obstacles: [Condition?], run: Run) -> Condition? {
  require run.first <= run.last < obstacles.size

  claim every minute in run.first..=run.last {
    if obstacles[minute] is some(obstacle) { result is some(first) and Int(first) <= Int(obstacle) }
  }

  claim result is none or any minute in run.first..=run.last { obstacles[minute] == result }

  Condition.all.first_where(condition => obstacles[run.first..run.last + 1].has(condition))
}

fn highest_blocked(track: [Sample], obstacles: [Condition?], condition: Condition) -> Size {
  claim result < track.size and obstacles[result] == condition
  claim every minute, sample in track {
    if obstacles[minute] == condition {
      not (sample.direction.altitude > track[result].direction.altitude)
    }
  }

  blocked =
    List.filled_by(track.size, minute => minute).filter(minute => obstacles[minute] == condition)
  blocked.max_by(minute => track[minute].direction.altitude)
    else panic("a limit spoils some minute")
}

pub spec fn meets_all(criteria: Criteria, sample: Sample) -> Bool {
  every condition: Condition { criteria.meets(condition, sample) }
}

pub spec fn is_clear(criteria: Criteria, track: [Sample], first: Int, last: Int) -> Bool {
  0 <= first <= last < track.size
    and every minute in first..=last { meets_all(criteria, track[minute]) }
}

pub spec fn has_window(criteria: Criteria, track: [Sample], minutes: Int) -> Bool {
  any first in 0..track.size { is_clear(criteria, track, first, first + minutes) }
}

// Every clear stretch that's long enough lies inside one window, so none is left out or cut short.
pub spec fn misses_nothing(
  windows: [Run],
  criteria: Criteria,
  track: [Sample],
  minutes: Size,
) -> Bool {
  every first in 0..track.size {
    every last in first + minutes..track.size {
      if is_clear(criteria, track, first, last) {
        any window in windows { window.first <= first and last <= window.last }
      }
    }
  }
}

// The conditions before the limit leave a run that's long enough, and with the limit they don't.
internal spec fn Limit.is_true_of(self, criteria: Criteria, track: [Sample], minutes: Int) -> Bool {
  match self {
    :short_session => track.size <= minutes
    :unmet(unmet) => survives(criteria, track, minutes, Int(unmet.condition))
      and not survives(criteria, track, minutes, Int(unmet.condition) + 1)
  }
}

pub spec fn Limit.blames_the_moon(self) -> Bool {
  self is :unmet(unmet) and unmet.condition is :moonlight | :moon_distance
}

// This doesn't go by the order of the conditions, so it stops anyone from moving the moon's
// forward.
pub spec fn has_window_but_for_the_moon(
  criteria: Criteria,
  track: [Sample],
  minutes: Size,
) -> Bool {
  any first in 0..track.size - minutes {
    every minute in first..=first + minutes {
      every condition: Condition {
        condition is :moonlight | :moon_distance or criteria.meets(condition, track[minute])
      }
    }
  }
}

// The run is the longest that's left, and the example is the highest that the condition blocks.
internal spec fn Unmet.has_true_evidence(self, criteria: Criteria, track: [Sample]) -> Bool {
  is_longest(@longest_run, criteria, track, Int(@condition) + 1)
    and @minute < track.size
    and identical(@sample, track[@minute])
    and is_blocked_by(@condition, criteria, @sample)
    and every other in track {
      if is_blocked_by(@condition, criteria, other) {
        not (other.direction.altitude > @sample.direction.altitude)
      }
    }
}

// A run with no `also` meets every condition throughout. An `also` comes after the limit and fails
// somewhere in the run, and no condition before it does.
internal spec fn Unmet.tells_what_else_fails(self, criteria: Criteria, track: [Sample]) -> Bool {
  run = @longest_run else return @also is none
  also = @also else return is_clear(criteria, track, run.first, run.last)
  Int(also) > Int(@condition)
    and run_meets(criteria, track, run.first, run.last, Int(also))
    and any minute in run.first..=run.last { not criteria.meets(also, track[minute]) }
}

// No longer run meets the first `count` conditions. There's none only if no minute meets them.
spec fn is_longest(longest: Run?, criteria: Criteria, track: [Sample], count: Int) -> Bool {
  (if longest is some(run) { run_meets(criteria, track, run.first, run.last, count) })
    and every first in 0..track.size {
      every last in first..track.size {
        if run_meets(criteria, track, first, last, count) {
          longest is some(run) and last - first <= run.last - run.first
        }
      }
    }
}

spec fn is_blocked_by(condition: Condition, criteria: Criteria, sample: Sample) -> Bool {
  meets_first(criteria, sample, Int(condition)) and not criteria.meets(condition, sample)
}

// Some run of this length meets all of the first `count` conditions.
spec fn survives(criteria: Criteria, track: [Sample], minutes: Int, count: Int) -> Bool {
  any first in 0..track.size { run_meets(criteria, track, first, first + minutes, count) }
}

spec fn run_meets(criteria: Criteria, track: [Sample], first: Int, last: Int, count: Int) -> Bool {
  0 <= first <= last < track.size
    and every minute in first..=last { meets_first(criteria, track[minute], count) }
}

spec fn meets_first(criteria: Criteria, sample: Sample, count: Int) -> Bool {
  every condition: Condition {
    if Int(condition) < count { criteria.meets(condition, sample) }
  }
}
