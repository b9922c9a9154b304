import ./fixtures { framing, listed, telescope }

fn fit_of(kind: Str, size: Str, scope: Telescope = telescope, wanted: Framing = framing) -> Text {
  match scope.fit(listed("X,{kind},0h,0,5,{size},"), wanted) {
    :fits(eyepiece) => eyepiece.name
    :misfit(misfit) => misfit.name
  }
}

test "an object has to fit the field" {
  expect fit_of("cluster", "72") == "40 mm"
  expect fit_of("cluster", "72.1") == "too_large"
  half = Framing { ..framing, max_percent_of_field: 50.0 }
  expect fit_of("cluster", "36", wanted: half) == "40 mm"
  expect fit_of("cluster", "37", wanted: half) == "too_large"
}

test "a small object gets more power, up to the telescope's limit" {
  expect fit_of("nebula", "1") == "40 mm"
  expect fit_of("nebula", each("0.99", "0.25")) == "10 mm"
  expect fit_of("nebula", "0.24") == "too_small"
}

test "a double has to be resolved, and to look split" {
  expect fit_of("double", "0.1") == "40 mm"
  expect fit_of("double", "0.03") == "10 mm"
  expect fit_of("double", "0.01") == "too_small"
  expect fit_of("double", "0.009") == "unresolved"
}

test "a star suits any eyepiece that can be used" {
  expect fit_of("star", "") == "40 mm"
  expect fit_of("star", "", Telescope { ..telescope, max_magnification: 49.0 }) == "overpowered"
}

test "an eyepiece that wastes light is used only if no other will do" {
  wide = Telescope { ..telescope, aperture_mm: 700.0 }
  expect wide.gain(wide.eyepieces[0]).is_near(10.0, 1e-9)
  expect wide.gain(wide.eyepieces[1]).is_near(8.495, 0.001)
  expect fit_of("galaxy", "10", wide) == "10 mm"
  expect fit_of("galaxy", "20", wide) == "40 mm"
}
