// Right ascension and declination, as catalogs and almanacs write them.
import ./sphere { Bearing, Elevation }

pub data RightAscension { degrees: Bearing }
pub data Declination { degrees: Elevation }

pub RightAscension is Shown {
  fn text(self) -> Text { "{@degrees}d" }
}

pub Declination is Shown {
  fn text(self) -> Text { "{@degrees}" }
}

pub RightAscension is FromText {
  misfit = "must be up to 24 hours, written as 05:35:17, 5.588h or 83.82d"

  fn read(text: Str) -> RightAscension? {
    // A bare number is hours in some catalogs and degrees in others, so it's refused.
    if text.trim().to_float() is not none { return none }
    degrees = if text.strip_suffix("d") is some(number) {
      try number.to_float()
    } else {
      15.0 * try read_sexagesimal(text.trim_suffix("h"))
    }

    RightAscension { degrees: try Bearing.of(degrees) }
  }
}

pub Declination is FromText {
  misfit = "must be -90 to 90 degrees, written as -05:23:28 or -5.391"

  fn read(text: Str) -> Declination? {
    // The sign covers the whole angle, as in -00:49.
    degrees = if text.strip_prefix("-") is some(south) {
      -(try read_sexagesimal(south))
    } else {
      try read_sexagesimal(text.trim_prefix("+"))
    }

    Declination { degrees: try Elevation.of(degrees) }
  }
}

// Reads units, minutes and seconds, separated by colons or spaces. It may stop after any of them,
// and only the last may have a fraction.
fn read_sexagesimal(text: Str) -> F64? {
  parts = if text.has(':') { text.split(':').list() } else { text.words().list() }
  if not (1 <= parts.size <= 3) { return none }

  var total = 0.0, per_unit = 1.0
  for i, digits in parts {
    if not (try digits.get(0)).is_digit() { return none }
    number = try digits.to_float()
    if i > 0 and number >= 60.0 { return none }
    if i < parts.size - 1 and number != number.floor() { return none }
    total += number / per_unit
    per_unit *= 60.0
  }

  total
}
