// Finds unbroken runs of usable minutes.

// Both ends are usable, so a run of 20 minutes has 21 samples.
pub data Run { first: Size, last: Size }

pub fn Run.minutes(self) -> Int { @last - @first }

pub spec fn is_unbroken(usable: [Bool], first: Int, last: Int) -> Bool {
  0 <= first <= last < usable.size and every minute in first..=last { usable[minute] }
}

// Each run ends before the next begins, with at least a minute between them.
pub spec fn are_in_order(runs: [Run]) -> Bool {
  every later in 0..runs.size {
    every earlier in 0..later { runs[earlier].last + 1 < runs[later].first }
  }
}

// Returns every run that lasts at least this long, in order and at its full length.
pub fn lasting(usable: [Bool], minutes: Size) -> List<Run> {
  claim every run in result {
    is_unbroken(usable, run.first, run.last) and run.minutes() >= minutes
  }

  claim every first in 0..usable.size {
    every last in first + minutes..usable.size {
      if is_unbroken(usable, first, last) {
        any run in result { run.first <= first and last <= run.last }
      }
    }
  }

  claim are_in_order(result)

  var runs = List<Run>(), first = 0
  for minute in 0..usable.size + 1 {
    invariant every i in first..minute { i < usable.size and usable[i] }

    // Earlier runs end before this one starts, which keeps them in order and apart.
    invariant every run in runs { run.last + 1 < first }

    invariant every start in 0..first {
      every end in start + minutes..usable.size {
        if is_unbroken(usable, start, end) {
          any run in runs { run.first <= start and end <= run.last }
        }
      }
    }

    if minute < usable.size and usable[minute] { continue }
    last = minute - 1
    if last - first >= minutes { runs.push(Run { first, last }) }
    first = minute + 1
  }

  runs
}
