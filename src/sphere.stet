// Positions on the sky, and where they appear from a place on Earth. All angles are in degrees.
// The formulas are from Meeus, Astronomical Algorithms, chapters 12, 13, 21 and 25.

// An angle around a circle, such as an azimuth or a right ascension.
pub type Bearing = F64 where 0.0 <= it <= 360.0, "must be 0 to 360 degrees"

// An angle above or below a plane, such as an altitude, a latitude or a declination.
pub type Elevation = F64 where -90.0 <= it <= 90.0, "must be -90 to 90 degrees"

// An angle between two directions.
pub type Distance = F64 where 0.0 <= it <= 180.0, "must be 0 to 180 degrees"

pub type Longitude = F64 where -180.0 <= it <= 180.0, "must be -180 to 180 degrees"

// North and east are positive.
pub data Location { latitude: Elevation, longitude: Longitude }

// A position among the stars: its right ascension and declination.
pub data Equatorial { ra: F64, dec: F64 }

// A direction from the observer. The azimuth runs from north through east.
pub data Horizontal { altitude: F64, azimuth: F64 }

const j2000_unix_ms = 946_728_000_000

fn days_since_j2000(at: Moment) -> F64 { F64(at.ms() - j2000_unix_ms) / 86_400_000.0 }

pub fn sin(degrees: F64) -> F64 { degrees.to_radians().sin() }
pub fn cos(degrees: F64) -> F64 { degrees.to_radians().cos() }

// Working in vectors avoids special cases at the poles and where 360 degrees wraps to 0.
data Vector { x: F64, y: F64, z: F64 }

fn Equatorial.vector(self) -> Vector {
  Vector { x: cos(@dec) * cos(@ra), y: cos(@dec) * sin(@ra), z: sin(@dec) }
}

fn Vector.bearing(self) -> F64 { @y.atan2(@x).to_degrees().floor_mod(360.0) }
fn Vector.elevation(self) -> F64 { @z.atan2(@x.hypot(@y)).to_degrees() }

// Turns the vector about the y axis, raising the x axis by this angle.
fn Vector.tilted(self, angle: F64) -> Vector {
  Vector { x: cos(angle) * @x - sin(angle) * @z, y: @y, z: sin(angle) * @x + cos(angle) * @z }
}

// Returns the right ascension that's on the meridian.
pub fn sidereal_angle(at: Moment, longitude: Longitude) -> F64 {
  (280.46061837 + 360.98564736629 * days_since_j2000(at) + longitude).floor_mod(360.0)
}

// Moves a J2000 position to the equinox of this date. They drift apart by a degree in 72 years.
pub fn Equatorial.precessed_to(self, at: Moment) -> Equatorial {
  centuries = days_since_j2000(at) / 36_525.0
  zeta = (2306.2181 + 0.30188 * centuries) * centuries / 3600.0
  z = (2306.2181 + 1.09468 * centuries) * centuries / 3600.0
  theta = (2004.3109 - 0.42665 * centuries) * centuries / 3600.0
  moved = Equatorial { ra: @ra + zeta, dec: @dec }.vector().tilted(theta)
  Equatorial { ra: (moved.bearing() + z).floor_mod(360.0), dec: moved.elevation() }
}

// Returns the sun's J2000 place, to about a hundredth of a degree in this century.
pub fn real_sun(at: Moment) -> Equatorial {
  centuries = days_since_j2000(at) / 36_525.0
  anomaly = 357.52911 + 35_999.05029 * centuries

  // Meeus's mean longitude gains another 1.397 degrees a century, which is precession.
  mean_longitude = 280.46646 + 35_999.37283 * centuries
  longitude = mean_longitude + 1.914602 * sin(anomaly) + 0.019993 * sin(2.0 * anomaly)
  obliquity = 23.43929
  place = Vector {
    x: cos(longitude),
    y: cos(obliquity) * sin(longitude),
    z: sin(obliquity) * sin(longitude),
  }

  Equatorial { ra: place.bearing(), dec: place.elevation() }
}

// Returns the position that's this share of the way to a nearby one.
pub fn Equatorial.toward(self, other: Equatorial, share: F64) -> Equatorial {
  (a, b) = (@vector(), other.vector())
  between = Vector {
    x: interpolate(a.x, b.x, share),
    y: interpolate(a.y, b.y, share),
    z: interpolate(a.z, b.z, share),
  }

  Equatorial { ra: between.bearing(), dec: between.elevation() }
}

pub fn interpolate(from: F64, to: F64, share: F64) -> F64 { from + (to - from) * share }

// This leaves out refraction, which only ever lifts an object further above a ridge.
pub fn Equatorial.seen_from(self, location: Location, at: Moment) -> Horizontal {
  hour_angle = sidereal_angle(at, location.longitude) - @ra
  from_south = Equatorial { ra: hour_angle, dec: @dec }.vector().tilted(90.0 - location.latitude)
  Horizontal {
    altitude: from_south.elevation(),
    azimuth: (from_south.bearing() + 180.0).floor_mod(360.0),
  }
}

pub fn Horizontal.angle_to(self, other: Horizontal) -> F64 {
  cosine = sin(@altitude) * sin(other.altitude)
    + cos(@altitude) * cos(other.altitude) * cos(@azimuth - other.azimuth)
  cosine.clamp(-1.0, 1.0).acos().to_degrees()  // Rounding can take the cosine just past 1.
}

// The geometry is the same whichever plane the angles are measured from.
pub fn Equatorial.angle_to(self, other: Equatorial) -> F64 {
  here = Horizontal { altitude: @dec, azimuth: @ra }
  here.angle_to(Horizontal { altitude: other.dec, azimuth: other.ra })
}

// Returns how far in azimuth a disc that's centered here reaches to each side. That grows as the
// disc climbs, and one that covers the zenith reaches all the way around.
pub fn Horizontal.half_width(self, radius: F64) -> Distance {
  sine = sin(radius) / cos(@altitude)
  if sine < 1.0 { sine.asin().to_degrees() } else { 180.0 }
}
