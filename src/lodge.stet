// What stays the same from night to night: the place, the telescope and the guide's thresholds.
import json { Json }
import ./light { Sky }
import ./optics { Framing, Telescope }
import ./sphere { Location }

pub data Lodge {
  location: Location,
  time_zone: Text,  // Its IANA name, such as America/Phoenix.
  sky: Sky,
  telescope: Telescope,
  pace: Pace,
  thresholds: Thresholds,
}

Lodge is Json

pub type Guests = u16 where it >= 1, "must be at least 1"
pub type TurnSeconds = u16 where it >= 1, "must be at least 1"

pub data Pace {
  setup_minutes: u16,  // The time to find and focus each object.
  seconds_per_guest: TurnSeconds,
}

pub type Height = F64 where 0.0 <= it <= 90.0, "must be 0 to 90 degrees"
pub type Margin = F64 where 0.0 <= it <= 30.0, "must be 0 to 30 magnitudes"
pub type Contrast = F64 where -30.0 <= it <= 30.0, "must be -30 to 30 magnitudes"

// At -1 the sun's top edge is below a level horizon. A low outline asks for more.
pub type SunAltitude = F64 where -90.0 <= it <= -1.0, "must be -90 to -1 degrees"

// Any less could let an object be behind the moon. This still allows a planet beside it.
pub type MoonDistance = F64 where 1.0 <= it <= 180.0, "must be 1 to 180 degrees"

pub data Thresholds {
  ridge_clearance: Height,  // The gap between a ridge and the object's lower edge.
  max_sun_altitude: SunAltitude,
  min_moon_distance: MoonDistance,
  worthwhile: Standard,
  showpiece: Standard,
} where showpiece.is_as_strict_as(worthwhile), "showpiece can't ask for less than worthwhile does"

// What an object needs in order to earn one rating.
pub data Standard {
  min_altitude: Height,
  magnitude_margin: Margin,  // How much brighter it is than the faintest star in the eyepiece.
  // How much brighter a diffuse object is than the sky. It's often negative.
  min_contrast: Contrast,
  framing: Framing,
}

pub fn Standard.is_as_strict_as(self, other: Standard) -> Bool {
  @min_altitude >= other.min_altitude
    and @magnitude_margin >= other.magnitude_margin
    and @min_contrast >= other.min_contrast
    and @framing.max_percent_of_field <= other.framing.max_percent_of_field
    and @framing.min_apparent_size_arcmin >= other.framing.min_apparent_size_arcmin
    and @framing.min_apparent_split_arcmin >= other.framing.min_apparent_split_arcmin
}

// Reads JSON. An unknown name is refused, so that a misspelled threshold is noticed.
pub fn parse(text: Str) -> Lodge { json.decode_strict<Lodge>(text, accepts_non_finite: false) }

// Returns the fewest whole minutes in which every guest gets a turn at one object.
pub fn Pace.minutes_for(self, guests: Guests) -> Size {
  spec seconds = Int(@setup_minutes) * 60 + Int(guests) * @seconds_per_guest
  claim result >= 1 and seconds <= result * 60 < seconds + 60

  @setup_minutes + (Int(guests) * @seconds_per_guest).ceil_div(60)
}
