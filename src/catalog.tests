const header = "name,kind,ra,dec,magnitude,size_arcmin,width_arcmin\n"

test "a galaxy's light is spread over its ellipse" {
  [m33] = parse(header + "M33, galaxy, 01:33:51, +30:39:37, 5.7, 71, 42\n") else panic("one row")
  expect m33.ra.degrees.is_near(23.4625, 1e-9)
  expect m33.surface_brightness() is some(brightness) and brightness.is_near(23.0, 0.05)
}

test "stars and open clusters have no surface brightness" {
  row = each("Sirius,star,06:45,-16:43,-1.46,,", "M45,cluster,03:47,24:07,1.6,110,")
  expect parse(header + row)[0].surface_brightness() is none
}

test "a row that can't be judged is refused, with its line" {
  row = each(
    "M1,nebula,05:34,22:01,8.4,,",
    "M1,nebula,05:34,22:01,8.4,0,",
    "M1,nebula,05:34,22:01,8.4,4,6",
    "M1,nebula,05:34,22:01,,6,4",
    "M1,nebula,05:34,22:01,99.9,6,4",
    "M1,nebula,5.57,22:01,8.4,6,4",
    "M1,crab,05:34,22:01,8.4,6,4",
    " ,nebula,05:34,22:01,8.4,6,4",
    "Sirius,star,06:45,-16:43,-1.46,1,",
  )
  expect parse(header + row) fails csv.RecordError { line: 2, .. }
  expect parse(header + "M1,nebula,\"5.57\n\",22:01,8.4,6,4") fails sheets.SplitCell { line: 2 }
}

test "a catalog may have no objects, but it needs its headings" {
  expect parse(header).is_empty()
  expect parse(each("", "M1,nebula,05:34,22:01,8.4,6,4")) fails sheets.MissingColumn {
    name: "name",
  }
}

test "extra columns are ignored, even if they share a heading" {
  text = """
    name,kind,ra,dec,magnitude,source,size_arcmin,width_arcmin,source
    M1,nebula,05:34,22:01,8.4,NGC,6,4,measured
    """
  expect parse(text) == parse(header + "M1,nebula,05:34,22:01,8.4,6,4")
}
