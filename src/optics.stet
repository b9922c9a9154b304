// The telescope, and which of its eyepieces frames an object.
import json { Json }
import ./catalog { Name, SkyObject }
import ./rules { is_best_fit, is_framed }

pub type Millimeters = F64 where 1.0 <= it <= 1e6, "must be 1 to 1,000,000 mm"
pub type FieldDegrees = F64 where 1.0 <= it <= 180.0, "must be 1 to 180 degrees"
pub type Magnification = F64 where it >= 1.0 and it.is_finite(), "must be at least 1"
pub type Eyepieces = List<Eyepiece> where it.size > 0, "needs at least one eyepiece"

pub data Eyepiece { name: Name, focal_length_mm: Millimeters, apparent_field: FieldDegrees }

pub data Telescope {
  aperture_mm: Millimeters,
  focal_length_mm: Millimeters,
  max_magnification: Magnification,  // The most that the air and the mount allow.
  eyepieces: Eyepieces,
}

pub type FieldPercent = F64 where 0.0 < it <= 100.0, "must be above 0, and at most 100"
pub type ApparentArcminutes = F64 where it >= 0.0 and it.is_finite(), "can't be negative"

// How an object has to sit in the view. Apparent sizes are real sizes times the magnification.
pub data Framing {
  max_percent_of_field: FieldPercent,
  min_apparent_size_arcmin: ApparentArcminutes,
  min_apparent_split_arcmin: ApparentArcminutes,  // This applies to doubles in place of the size.
}

Telescope is Json
Framing is Json

pub type Fit = fits(Eyepiece) | misfit(Misfit)

pub type Misfit =
  | overpowered  // Every eyepiece magnifies more than the telescope allows.
  | too_large
  | unresolved  // A double is closer than the aperture can split.
  | too_small

pub fn Telescope.magnification(self, eyepiece: Eyepiece) -> F64 {
  @focal_length_mm / eyepiece.focal_length_mm
}

pub fn Telescope.field_arcmin(self, eyepiece: Eyepiece) -> F64 {
  eyepiece.apparent_field * 60.0 / @magnification(eyepiece)
}

const eye_pupil_mm = 7.0

// Returns how many times wider than the eye's pupil the useful part of the aperture is. At very low
// power the beam is wider than the pupil, and the rest is lost.
fn Telescope.useful_width(self, eyepiece: Eyepiece) -> F64 {
  min(@aperture_mm / eye_pupil_mm, @magnification(eyepiece))
}

// Returns how many magnitudes fainter a guest sees through the eyepiece than without it.
pub fn Telescope.gain(self, eyepiece: Eyepiece) -> F64 {
  claim identical(result, rules.gain_of(self, eyepiece))

  5.0 * @useful_width(eyepiece).log10()
}

fn Telescope.allows(self, eyepiece: Eyepiece) -> Bool {
  @magnification(eyepiece) <= @max_magnification
}

fn Telescope.holds(self, object: SkyObject, eyepiece: Eyepiece, framing: Framing) -> Bool {
  @allows(eyepiece)
    and (object.size else 0.0) <= @field_arcmin(eyepiece) * framing.max_percent_of_field / 100.0
}

// Dawes's limit is this many arcseconds, divided by the aperture in millimeters.
const dawes_constant = 116.0

fn Telescope.resolves(self, object: SkyObject) -> Bool {
  size = object.size else return true
  object.kind != :double or size * 60.0 >= dawes_constant / @aperture_mm
}

fn Telescope.enlarges(self, object: SkyObject, eyepiece: Eyepiece, framing: Framing) -> Bool {
  size = object.size else return true  // A star is a point at any power.
  apparent = size * @magnification(eyepiece)
  if object.kind == :double { return apparent >= framing.min_apparent_split_arcmin }
  apparent >= framing.min_apparent_size_arcmin
}

pub fn Telescope.frames(self, object: SkyObject, eyepiece: Eyepiece, framing: Framing) -> Bool {
  claim result == is_framed(object, self, eyepiece, framing)

  @holds(object, eyepiece, framing) and @resolves(object) and @enlarges(object, eyepiece, framing)
}

// Chooses the lowest power that frames the object, which is the easiest for a guest to look
// through, unless a higher one wastes less light. So no other eyepiece could earn a better rating.
internal fn Telescope.fit(self, object: SkyObject, framing: Framing) -> Fit {
  claim is_best_fit(result, object, self, framing)

  suitable = @eyepieces.filter(eyepiece => @frames(object, eyepiece, framing))
  if suitable.min_by(eyepiece => (-@useful_width(eyepiece), @magnification(eyepiece)))
      is some(best) {
    return :fits(best)
  }

  :misfit(@misfit(object, framing))
}

fn Telescope.misfit(self, object: SkyObject, framing: Framing) -> Misfit {
  if not @eyepieces.any(eyepiece => @allows(eyepiece)) { return :overpowered }
  if not @eyepieces.any(eyepiece => @holds(object, eyepiece, framing)) { return :too_large }
  if @resolves(object) { :too_small } else { :unresolved }
}
