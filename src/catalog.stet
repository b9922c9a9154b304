// The objects that the guide might show.
import csv
import math
import ./angles { Declination, RightAscension }
import ./sheets

// A diffuse object is a glow, which needs contrast with the sky as well as enough light.
pub table Kind | is_diffuse: Bool {
  star         | false
  double       | false
  planet       | false
  cluster      | false
  globular     | true
  nebula       | true
  galaxy       | true
}

pub type Magnitude = F64 where -30.0 <= it <= 30.0, "must be -30 to 30"
pub type Arcminutes = F64 where 0.0 < it <= 10_800.0, "must be above 0, and at most 10,800"
pub type Name = Text where not it.is_blank(), "can't be blank"

pub data SkyObject {
  name: Name,
  kind: Kind,
  ra: RightAscension,  // J2000
  dec: Declination,
  magnitude: Magnitude,       // For a double, this is the fainter star's.
  size: Arcminutes? = none,   // The long axis, or a double's separation.
  width: Arcminutes? = none,  // The short axis, if the object isn't round.
}
  where (size is none) == (kind == :star), "a star has no size, and every other kind needs one",
    (width else 0.0) <= (size else 0.0), "the width can't be more than the size"

SkyObject is csv.Csv { size as "size_arcmin", width as "width_arcmin" }

// Reads CSV with the columns name, kind, ra, dec, magnitude, size_arcmin and width_arcmin.
pub fn parse(text: Str) -> List<SkyObject> { sheets.read_rows<SkyObject>(text) }

pub fn SkyObject.radius_degrees(self) -> F64 { (@size else 0.0) / 120.0 }

// Returns a diffuse object's mean brightness, in magnitudes per square arcsecond.
pub fn SkyObject.surface_brightness(self) -> F64? {
  if not @kind.is_diffuse { return none }
  size = try @size
  area = math.pi / 4.0 * (size * 60.0) * ((@width else size) * 60.0)
  @magnitude + 2.5 * area.log10()
}
