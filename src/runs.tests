fn runs_in(picture: Str, minutes: Size) -> Text {
  usable = picture.bytes.map(mark => mark == '#')
  lasting(usable, minutes).map(run => "{run.first}-{run.last}").join(" ")
}

test "a run of two minutes needs three samples" {
  expect runs_in("###.##.####", 2) == "0-2 7-10"
  expect runs_in("###.##.####", 3) == "7-10"
}

test "short runs don't add up to a long one" { expect runs_in("##.##.##", 2) == "" }

test "one sample is a run of no length, and no samples are no run" {
  expect runs_in(".#.", 0) == "1-1"
  expect runs_in(each("", "..."), 0) == ""
}
