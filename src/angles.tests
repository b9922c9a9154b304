test "a right ascension is read in hours or in degrees" {
  text = each("05:37:30", "5 37 30", "5:37.5", "5.625h", "84.375d")
  expect RightAscension.read(text) is some(ra) and ra.degrees.is_near(84.375, 1e-9)
}

test "an ambiguous or impossible right ascension is refused" {
  text = each("", "5.625", "84", "24:00:01", "361d", "5:60", "5.5:10", "5::10", "-1:00", "1:2:3:4")
  expect RightAscension.read(text) is none
}

test "no padding turns a number with no unit into a right ascension" {
  padding = "{Char(u8(each(0..128)))}"
  if padding is "h" | "d" { return }

  (before, after) = each((1, 0), (0, 1), (1, 1), (2, 2))
  number = each("5", "10.68")
  expect RightAscension.read(padding.repeat(before) + number + padding.repeat(after)) is none
}

test "a declination keeps its sign when its degrees are zero" {
  expect Declination.read(each("-00:45", "-0 45 00", "-0.75")) == Declination { degrees: -0.75 }
  expect Declination.read(each("+00:45", "0.75")) == Declination { degrees: 0.75 }
}

test "an impossible declination is refused" {
  expect Declination.read(each("", "90:00:01", "-91", "--5", "+-5", "5:-10", "north")) is none
}

test "an angle reads back as it's printed" (ra: RightAscension, dec: Declination) {
  expect RightAscension.read("{ra}") == ra
  expect Declination.read("{dec}") == dec
}
