import ./fixtures { Scene, on_equator }

// Returns what keeps the object from being worthwhile at the start of the scene.
fn first_obstacle(kind: Str, risen: F64, looks: Str, scene: Scene = Scene {}) -> Condition? {
  (night, object) = (scene.night(), on_equator(kind, risen, looks))
  criteria = Criteria(night.lodge, night.horizon, night.lodge.thresholds.worthwhile, object)
  criteria.obstacle(night.track(object)[0])
}

test "an object has to be up, and as high as the guide wants" {
  expect first_obstacle("star", -0.1, "1,,", Scene { ridges: "0,-5" }) == :horizon
  expect first_obstacle("star", 9.9, "1,,") == :altitude
  expect first_obstacle("star", 10.1, "1,,") is none
}

test "the object's lower edge has to clear the ridge, with room to spare" {
  walled = Scene { ridges: "0,20" }
  expect first_obstacle("star", 20.9, "1,,", walled) == :ridge
  expect first_obstacle("star", 21.1, "1,,", walled) is none
  expect first_obstacle("cluster", 21.4, "1,60,", walled) == :ridge
  expect first_obstacle("cluster", 21.6, "1,60,", walled) is none
}

test "an object has to fit an eyepiece" {
  expect first_obstacle("cluster", 90.0, "1,110,") == :eyepiece
}

// The eye reaches 6.48 in this sky, the telescope adds 7.28, and the guide wants a margin of 3.
test "an object has to be brighter than the telescope's limit, by the margin" {
  expect first_obstacle("star", 90.0, "10.7,,") is none
  expect first_obstacle("star", 90.0, "10.8,,") == :brightness
}

// Spreading over 10 arcminutes adds 13.63 and the air adds 0.2. The sky allows 21.7 + 2.
test "a diffuse object needs contrast too" {
  expect first_obstacle("galaxy", 90.0, "9.8,10,") is none
  expect first_obstacle("galaxy", 90.0, "9.9,10,") == :contrast
  expect first_obstacle("cluster", 90.0, "9.9,10,") is none
}

test "twilight hides a galaxy for longer than a planet" {
  expect first_obstacle("planet", 90.0, "-4,0.5,", Scene { sun_risen: 185.9 }) == :twilight
  expect first_obstacle("planet", 90.0, "-4,0.5,", Scene { sun_risen: 186.1 }) is none
  expect first_obstacle("galaxy", 90.0, "9,10,", Scene { sun_risen: 192.0 }) == :twilight
  expect first_obstacle("galaxy", 90.0, "9,10,", Scene { sun_risen: 195.0 }) is none
}

test "a full moon hides a galaxy that a crescent doesn't" {
  full = Scene { moon_risen: 140.0 }
  expect first_obstacle("galaxy", 90.0, "9,10,", full) == :moonlight
  expect first_obstacle("galaxy", 90.0, "9,10,", Scene { ..full, percent_lit: 20.0 }) is none
}

test "even a bright star has to keep its distance from the moon" {
  expect first_obstacle("star", 80.1, "1,,", Scene { moon_risen: 90.0 }) == :moon_distance
  expect first_obstacle("star", 79.9, "1,,", Scene { moon_risen: 90.0 }) is none
}
