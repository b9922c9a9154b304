// Puts assessments and plans into words for the guide.
import unicode
import zone { Zone }
import ./catalog { SkyObject }
import ./conditions { Condition, Criteria }
import ./night { Night, Sample, Session }
import ./optics { Eyepiece, Misfit }
import ./plan { LeftOut, Plan, Slot }
import ./rating { Assessment, Rating }
import ./runs { Run }

data Entry { object: read SkyObject, assessment: Assessment }

// Lists the objects by rating, with times in this zone. Those that are lost soonest come first.
pub fn write_list(night: Night, objects: [SkyObject], clock: Zone) -> Text {
  var entries = List<Entry>()
  for object in objects {
    entries.push(Entry { object, assessment: rating.assess(night, object) })
  }

  entries.sort_by(entry => entry.assessment.windows.last()?.last else 0)

  var text = heading(night, clock)
  for grade in reverse Rating.all {
    lines = entries
      .filter(entry => entry.assessment.rating == grade)
      .map(entry => list_line(night, entry, clock))
    caption = if grade == :worthwhile and not lines.is_empty() {
      ", and why each isn't a showpiece"
    } else {
      ""
    }

    text.add("\n{grade.name.upper_ascii()} ({lines.size}){caption}\n")
    text.add(unicode.format_table(lines, []))
  }

  text
}

// Writes the running order of a plan that was made from this night and these objects.
pub fn write_plan(night: Night, objects: [SkyObject], made: Plan, clock: Zone) -> Text {
  session = night.session
  var lines = made.slots.map(slot => slot_line(night, objects[slot.row], slot, clock))
  if made.break_time is some(pause) {
    place = made.slots.count(slot => session.time_of(slot.time.first) < pause.start)
    times = "{clock_time(session, pause.start, clock)}-{clock_time(session, pause.end, clock)}"
    lines.insert(place, [times, "break"])
  }

  var text = heading(night, clock)
  text.add("\nRUNNING ORDER ({made.slots.size})\n{unicode.format_table(lines, [])}")
  if not made.left_out.is_empty() {
    missed =
      made.left_out.map(must_see => left_out_line(night, objects[must_see.row], must_see, clock))
    text.add("\nMUST-SEES LEFT OUT ({missed.size})\n{unicode.format_table(missed, [])}")
  }

  text
}

fn heading(night: Night, clock: Zone) -> Text {
  session = night.session
  with_day = "%a %-d %b %Y, %H:%M %Z"
  start = clock.format(with_day, session.start)
  end = clock.format(
    if session.end - session.start >= 24h { with_day } else { "%H:%M %Z" },
    session.end,
  )
  guests = Int(session.guests).with_noun("guest", "guests")
  "{start} to {end}\nEach object takes {in_minutes(night.minutes_needed())} for {guests}.\n"
}

// These three each return the cells of one printed line.
fn list_line(night: Night, entry: Entry, clock: Zone) -> List<Text> {
  assessment = entry.assessment
  var cells: List<Text> = [entry.object.name]
  if assessment.eyepiece is some(eyepiece) {
    cells.push(spans(night.session, assessment.windows, clock))
    cells.push(with_power(night, eyepiece))
  }

  if explain(night, entry.object, assessment, clock) is some(reason) { cells.push(reason) }
  cells
}

fn slot_line(night: Night, object: SkyObject, slot: Slot, clock: Zone) -> List<Text> {
  eyepiece = slot.assessment.eyepiece else panic("a skip gets no slot")
  [
    span(night.session, slot.time, clock),
    object.name,
    slot.assessment.rating.name,
    with_power(night, eyepiece),
  ]
}

fn left_out_line(night: Night, object: SkyObject, must_see: LeftOut, clock: Zone) -> List<Text> {
  assessment = must_see.assessment
  reason = if assessment.rating == :skip {
    explain(night, object, assessment, clock) else panic("a skip has a limit")
  } else {
    "no room in {spans(night.session, assessment.windows, clock)}"
  }

  [object.name, reason]
}

fn with_power(night: Night, eyepiece: Eyepiece) -> Text {
  "{eyepiece.name} ({night.lodge.telescope.magnification(eyepiece).to_fixed(0)}x)"
}

// Says what keeps the object from the next rating up. Returns none for a showpiece, and for a
// must-see that a plan has lowered to worthwhile.
pub fn explain(night: Night, object: SkyObject, assessment: Assessment, clock: Zone) -> Text? {
  :unmet(unmet) = try assessment.limit else return "the session is too short for the group"
  criteria = rating.criteria_missed(night, object, assessment.rating)
  problem = problem_with(unmet.condition)
  if unmet.longest_run is some(run) {
    best = span(night.session, run, clock)
    also = if unmet.also is some(condition) { "; also {problem_with(condition)}" } else { "" }
    return "{problem}: leaves only {in_minutes(run.minutes())} at a stretch, {best}{also}"
  }

  time = time_of_day(night.session, unmet.minute, clock)
  "{problem}: {evidence(criteria, unmet.condition, unmet.sample, time)}"
}

table problem_with(condition: Condition) -> Str {
  :horizon       => "below the horizon"
  :ridge         => "not clear of the ridge"
  :altitude      => "too low"
  :eyepiece      => "no eyepiece suits it"
  :brightness    => "too faint for the telescope"
  :contrast      => "too diffuse, even with no moon"
  :twilight      => "not dark enough"
  :moonlight     => "washed out by the moon"
  :moon_distance => "too near the moon"
}

table describe(misfit: Misfit) -> Str {
  :overpowered => "they all magnify more than the telescope allows"
  :too_large   => "too large for the field"
  :unresolved  => "too close a pair for the aperture"
  :too_small   => "looks too small"
}

fn evidence(criteria: Criteria, condition: Condition, sample: Sample, time: Str) -> Text {
  altitude = rounded_down(sample.direction.altitude)
  match condition {
    :horizon => "{altitude} at best"
    :ridge => {
      needed = rounded_up(criteria.altitude_to_clear(sample.ridge_altitude))
      "{altitude} up in the {compass_point(sample.direction.azimuth)} at {time}, needs {needed}"
    }
    :altitude => "{altitude} up at {time}, needs {rounded_up(criteria.standard.min_altitude)}"
    :eyepiece => {
      :misfit(misfit) = criteria.fit else panic("an object that fits meets this condition")
      describe(misfit)
    }
    :brightness => "magnitude {criteria.object.magnitude}, {altitude} up at {time}"
    :contrast => {
      brightness = criteria.object.surface_brightness() else panic("only a glow needs contrast")
      "{brightness.to_fixed(1)} mag/arcsec², {altitude} up at {time}"
    }
    :twilight => "the sun is at {rounded_up(sample.sun_altitude)} at {time}"
    :moonlight => {
      factor = sample.total_glow() / sample.moonless_glow()
      "its sky is {factor.to_fixed(1)} times as bright at {time}"
    }
    :moon_distance => {
      distance = sample.moon_distance else panic("a moon that's down meets this condition")
      needed = rounded_up(criteria.lodge.thresholds.min_moon_distance)
      "{rounded_down(distance)} away at {time}, needs {needed}"
    }
  }
}

// An angle is rounded away from its threshold, so that a near miss doesn't read as a tie.
fn rounded_down(degrees: F64) -> Text { "{((degrees * 10.0).floor() / 10.0).to_fixed(1)}°" }
fn rounded_up(degrees: F64) -> Text { "{((degrees * 10.0).ceil() / 10.0).to_fixed(1)}°" }

fn compass_point(azimuth: F64) -> Str {
  eighths = (azimuth / 45.0).round().to_int() else panic("an azimuth is finite")
  ["N", "NE", "E", "SE", "S", "SW", "W", "NW"][eighths % 8]
}

fn in_minutes(minutes: Int) -> Text { minutes.with_noun("minute", "minutes") }

fn spans(session: Session, windows: [Run], clock: Zone) -> Text {
  windows.map(window => span(session, window, clock)).join(", ")
}

fn span(session: Session, run: Run, clock: Zone) -> Text {
  "{time_of_day(session, run.first, clock)}-{time_of_day(session, run.last, clock)}"
}

fn time_of_day(session: Session, minute: Int, clock: Zone) -> Text {
  clock_time(session, session.time_of(minute), clock)
}

fn clock_time(session: Session, time: Moment, clock: Zone) -> Text {
  clocks_change = clock.offset_at(session.start) != clock.offset_at(session.end)

  // If its seconds were dropped, a window would seem to open before it does.
  pattern = if clock.to_local(time).time.second == 0 { "%H:%M" } else { "%H:%M:%S" }
  clock.format(if clocks_change { "{pattern} %Z" } else { pattern }, time)
}
