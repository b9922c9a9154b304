import ./fixtures

fn rows(must_see: [Text], omit: [Text], last_name: Str = "twin") -> NamedRows {
  objects = ["A", "Twin", "B", "C", last_name].map(name => fixtures.listed("{name},star,1h,0,1,,"))
  PlanRequest { max_objects: 2, must_see, omit }.rows_in(objects)
}

test "names are found in the order given, whatever the other rows are called" {
  expect rows(["C", "A"], ["B"]) == NamedRows { must_see: [3, 0], omitted: [2] }
}

test "a name has to match just one row exactly" {
  name = each("a", "A ", "Twi", "")
  expect rows([name], []) fails BadRequest.unknown_name(_)
  expect rows([], [name]) fails BadRequest.unknown_name(_)
}

test "two rows can't have exactly the same name, whether it's asked for or not" {
  expect rows([], [], "Twin") fails BadRequest.ambiguous_name("Twin")
  expect rows(["Twin"], [], "Twin") fails BadRequest.ambiguous_name("Twin")
  expect rows([], ["Twin"], "Twin") fails BadRequest.ambiguous_name("Twin")
  expect rows(["Twin"], ["twin"]) == NamedRows { must_see: [1], omitted: [4] }
}

test "a name can't be given twice" {
  expect rows(["A", "A"], []) fails BadRequest.repeated_name("A")
  expect rows(["A"], ["B", "A"]) fails BadRequest.repeated_name("A")
  expect rows([], ["A", "B", "A"]) fails BadRequest.repeated_name("A")
}

test "there can't be more must-sees than places" {
  expect rows(["A", "B", "C"], []) fails BadRequest.too_many_must_sees(2)
}
