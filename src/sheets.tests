data Pair { a: Int, b: Int }
Pair is csv.Csv

const extra_headings: [Str] = ["note", " Note", "", "0", "0 note", `"x,""y"""`]

test "extra columns change neither the rows nor the line that a mistake is on" (
  extras: List<(u8, u8)>,
  has_byte_order_mark: Bool,
) {
  var headings: List<Text> = ["B", " a"], cells: List<Text> = ["2", "1"]
  for (place, choice) in extras {
    column = Int(place) % (cells.size + 1)
    headings.insert(column, extra_headings[Int(choice) % extra_headings.size])
    cells.insert(column, "9")
  }

  mark = if has_byte_order_mark { "\u{feff}" } else { "" }
  text = "{mark}{headings.join(",")}\r\n{cells.join(",")}"
  expect read_rows<Pair>(text) == [Pair { a: 1, b: 2 }]
  expect read_rows<Pair>(text.replace("1", "one")) fails csv.RecordError { line, .. }
    and line == text.lines().size
}

test "a column that's needed can't be there twice" {
  expect read_rows<Pair>("a,b,{each("a", " A")}\n1,2,3") fails csv.ParseError {
    line: 1,
    kind: :duplicate_column,
  }
}

test "a cell that spans lines is refused by the line that its row starts on" {
  (text, expected) = each(
    ("a,b,\"two\nlines\"\n1,2,3", 1),
    ("\u{feff}\r\na,b\r\n\r\n1,2\r\n3,\"4\r\n\"\r\n5,\"6\r\n\"", 5),
    ("a,b\n\"\n\",\n1,2", 2),
    ("a,b,note\n1,2,\"\r3,4,\"", 2),
    ("a,b,note\n1,2,\"\n3,4,\",too many", 2),
  )
  expect read_rows<Pair>(text) fails SplitCell { line } and line == expected
}

const notes: [Str] = ["", "wall", `"`, `"`, `"the 6"" pipe, west"`, `"opens`, `closes"`]

test "whatever is typed in the notes, a sheet that's accepted has a row for each line" (
  lines: List<(u8, u8)>,
  heading: u8,
  ending: u8,
) {
  (end, is_note_first) = (["\n", "\r\n", "\r"][ending % 3], ending % 2 == 0)
  typed = [("a,b", heading)] + lines.first_items(6).map(((a, note)) => ("{a},0", note))
  text = typed
    .map(((cells, choice)) => {
      note = notes[Int(choice) % notes.size]
      if is_note_first { "{note},{cells}" } else { "{cells},{note}" }
    })
    .join(end)

  rows = read_rows<Pair>(text) catch _ { return }
  expect rows == lines.first_items(6).map(((a, _)) => Pair { a, b: 0 })
}
