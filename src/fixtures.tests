// Values that several test files share.
import time
import ./catalog { SkyObject }
import ./optics { Eyepiece, Framing, Telescope }

pub fn moment(text: Str) -> Moment { time.parse(text) else panic("a test's time is valid") }

// Makes an object from a row of a catalog.
pub fn listed(row: Str) -> SkyObject {
  catalog.parse("name,kind,ra,dec,magnitude,size_arcmin,width_arcmin\n{row}")[0]
}

// These give 50x with a field of 72 arcminutes, 200x with 15, and 400x, which is too much.
pub const telescope = Telescope {
  aperture_mm: 200.0,
  focal_length_mm: 2000.0,
  max_magnification: 250.0,
  eyepieces: [
    Eyepiece { name: "10 mm", focal_length_mm: 10.0, apparent_field: 50.0 },
    Eyepiece { name: "40 mm", focal_length_mm: 40.0, apparent_field: 60.0 },
    Eyepiece { name: "5 mm", focal_length_mm: 5.0, apparent_field: 50.0 },
  ],
}

pub const framing = Framing {
  max_percent_of_field: 100.0,
  min_apparent_size_arcmin: 50.0,
  min_apparent_split_arcmin: 5.0,
}
