import ./fixtures { Scene, barely_lit, equator_lodge, on_equator }

fn assess_star(risen: F64, scene: Scene = Scene {}) -> Assessment {
  assess(scene.night(), on_equator("star", risen, "1,,"))
}

fn Assessment.summary(self) -> Text {
  "{@rating}" + @windows.map(window => " {window.first}-{window.last}").join("")
}

test "the rating is the best standard that's met for long enough" {
  expect assess_star(60.0).summary() == "showpiece 0-120"
  expect assess_star(5.0).summary() == "showpiece 100-120"
  expect assess_star(4.8).summary() == "worthwhile 21-120"
  expect assess_star(-15.0).summary() == "worthwhile 100-120"
  expect assess_star(-15.2).summary() == "skip"
}

test "one more guest can cost a rating" {
  expect assess_star(5.0, Scene { guests: 11 }).rating == :worthwhile
  expect assess_star(-15.0, Scene { guests: 11 }).rating == :skip
}

test "an eastern ridge delays a window, and a western one ends it" {
  valley = Scene { ridges: "0,45\n90,40\n180,45\n270,50" }
  expect assess_star(31.0, valley).summary() == "showpiece 40-120"
  expect assess_star(119.0, valley).summary() == "showpiece 0-39"
}

test "a butte splits a window in two" {
  star = fixtures.listed("X,star,{fixtures.risen_by(75.0)},40,1,,")
  butte = Scene { ridges: "357.999,0\n358,60\n2,60\n2.001,0" }
  expect assess(butte.night(), star).summary() == "showpiece 0-52 68-120"
  expect assess(Scene { ..butte, guests: 40 }.night(), star).summary() == "skip"
}

test "an eyepiece comes with each recommendation" {
  expect assess_star(each(60.0, 0.0)).eyepiece?.name == "40 mm"
  expect assess_star(-60.0).eyepiece is none
}

test "the eyepiece is the one for the rating that was earned" {
  wanted = equator_lodge.thresholds
  framing = optics.Framing { ..fixtures.framing, min_apparent_size_arcmin: 150.0 }
  showpiece = Standard { ..wanted.showpiece, framing }
  site = lodge.Lodge { ..equator_lodge, thresholds: lodge.Thresholds { ..wanted, showpiece } }
  (risen, grade, name) = each((60.0, Rating.showpiece, "10 mm"), (0.0, Rating.worthwhile, "40 mm"))
  assessment = assess(Scene { lodge: site }.night(), on_equator("cluster", risen, "1,2,"))
  expect assessment.rating == grade and assessment.eyepiece?.name == name
}

test "as the moon fills, a galaxy drops from showpiece to skip" {
  galaxy = on_equator("galaxy", 75.0, "7.5,10,")
  (percent_lit, expected) =
    each((10.0, Rating.showpiece), (75.0, Rating.worthwhile), (100.0, Rating.skip))
  expect assess(Scene { moon_risen: 30.0, percent_lit }.night(), galaxy).rating == expected
}

test "a galaxy's window opens when the moon sets" {
  galaxy = on_equator("galaxy", 75.0, "7.5,16,")
  expect assess(Scene { moon_risen: 165.0 }.night(), galaxy).summary() == "showpiece 60-120"
}

fn Assessment.unmet(self) -> sieve.Unmet {
  some(:unmet(unmet)) = @limit else panic("a condition limits this object")
  unmet
}

test "a showpiece has no limit, and a worthwhile object is told why it isn't one" {
  expect assess_star(60.0).limit is none
  expect assess_star(4.8).unmet().condition == :altitude
  expect assess_star(4.8).unmet().longest_run == Run { first: 101, last: 120 }
}

test "an object that stays behind a ridge is described at its highest" {
  unmet = assess_star(-5.0, Scene { ridges: "0,40" }).unmet()
  expect unmet.condition == :ridge and unmet.longest_run is none and unmet.minute == 120
}

test "the limit is what spoils the last chance, and not what spoils the most minutes" {
  scene = Scene { ridges: "0,50", moon_risen: -24.0 }
  galaxy = on_equator("galaxy", 30.0, "9,10,")
  expect assess(scene.night(), galaxy).unmet().condition == :moonlight
  expect assess(Scene { ..scene, percent_lit: barely_lit }.night(), galaxy).rating == :worthwhile
}

test "the moon isn't blamed for an object that's too faint anyway" {
  galaxy = on_equator("galaxy", 75.0, "12,2,")
  expect assess(Scene { moon_risen: 30.0 }.night(), galaxy).unmet().condition == :brightness
}

test "a session can be too short for the group" {
  expect assess_star(60.0, Scene { minutes: each(0, 19) }).limit is some(:short_session)
  expect assess_star(60.0, Scene { minutes: 20 }).summary() == "showpiece 0-20"
}
