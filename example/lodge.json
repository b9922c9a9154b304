{
  "location": { "latitude": 31.9, "longitude": -109.2 },
  "time_zone": "America/Phoenix",
  "sky": { "darkness": 21.7, "extinction": 0.2 },
  "telescope": {
    "aperture_mm": 280,
    "focal_length_mm": 1400,
    "max_magnification": 250,
    "eyepieces": [
      { "name": "35 mm", "focal_length_mm": 35, "apparent_field": 68 },
      { "name": "14 mm", "focal_length_mm": 14, "apparent_field": 68 },
      { "name": "7 mm", "focal_length_mm": 7, "apparent_field": 60 }
    ]
  },
  "pace": { "setup_minutes": 5, "seconds_per_guest": 90 },
  "thresholds": {
    "ridge_clearance": 1,
    "max_sun_altitude": -8,
    "min_moon_distance": 10,
    "worthwhile": {
      "min_altitude": 15,
      "magnitude_margin": 4,
      "min_contrast": -2,
      "framing": {
        "max_percent_of_field": 100,
        "min_apparent_size_arcmin": 30,
        "min_apparent_split_arcmin": 4
      }
    },
    "showpiece": {
      "min_altitude": 30,
      "magnitude_margin": 6,
      "min_contrast": -1,
      "framing": {
        "max_percent_of_field": 80,
        "min_apparent_size_arcmin": 60,
        "min_apparent_split_arcmin": 8
      }
    }
  }
}
