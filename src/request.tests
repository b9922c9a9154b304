import ./fixtures

fn rows(must_see: [Text], omit: [Text]) -> NamedRows {
  objects = ["A", "Twin", "B", "C", "Twin"].map(name => fixtures.listed("{name},star,1h,0,1,,"))
  PlanRequest { max_objects: 2, must_see, omit }.rows_in(objects)
}

test "names are found in the order given, whatever the other rows are called" {
  expect rows(["C", "A"], ["B"]) == NamedRows { must_see: [3, 0], omitted: [2] }
}

test "a name has to match just one row exactly" {
  name = each("a", "A ", "Twi", "")
  expect rows([name], []) fails BadRequest.unknown_name(_)
  expect rows([], [name]) fails BadRequest.unknown_name(_)
  expect rows(["Twin"], []) fails BadRequest.ambiguous_name("Twin")
  expect rows([], ["Twin"]) fails BadRequest.ambiguous_name("Twin")
}

test "a name can't be given twice" {
  expect rows(["A", "A"], []) fails BadRequest.repeated_name("A")
  expect rows(["A"], ["B", "A"]) fails BadRequest.repeated_name("A")
  expect rows([], ["A", "B", "A"]) fails BadRequest.repeated_name("A")
}

test "there can't be more must-sees than places" {
  expect rows(["A", "B", "C"], []) fails BadRequest.too_many_must_sees(2)
}
