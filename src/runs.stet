// Finds unbroken runs of usable minutes.

// Both ends are usable, so a run of 20 minutes has 21 samples.
pub data Run { first: Size, last: Size }

pub fn Run.minutes(self) -> Int { @last - @first }

pub spec fn is_unbroken(usable: [Bool], first: Int, last: Int) -> Bool {
  0 <= first <= last < usable.size and every minute in first..=last { usable[minute] }
}

// Returns every run that lasts at least this long, in order and at its full length.
pub fn lasting(usable: [Bool], minutes: Size) -> List<Run> {
  claim every run in result {
    is_unbroken(usable, run.first, run.last) and run.minutes() >= minutes
  }

  claim every first in 0..usable.size {
    if is_unbroken(usable, first, first + minutes) {
      any run in result { run.first <= first and first + minutes <= run.last }
    }
  }

  var runs = List<Run>(), first = 0
  for minute in 0..usable.size + 1 {
    invariant every i in first..minute { i < usable.size and usable[i] }

    invariant every start in 0..first {
      if is_unbroken(usable, start, start + minutes) {
        any run in runs { run.first <= start and start + minutes <= run.last }
      }
    }

    if minute < usable.size and usable[minute] { continue }
    last = minute - 1
    if last - first >= minutes { runs.push(Run { first, last }) }
    first = minute + 1
  }

  runs
}
