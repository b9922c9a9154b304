// Values that several test files share.
import time

pub fn moment(text: Str) -> Moment { time.parse(text) else panic("a test's time is valid") }
