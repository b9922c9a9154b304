// Reads the CSV files that the guide keeps in a spreadsheet.
import csv

pub data MissingColumn { name: Text }

MissingColumn is Shown {
  fn text(self) -> Text { "the first line has no column named {@name}" }
}

pub data SplitCell { line: Size }  // The line on which the cell's row starts.

SplitCell is Shown {
  fn text(self) -> Text {
    "a cell spans lines, in the row that starts on line {@line}; "
      + "look for a stray quote or ditto mark"
  }
}

// Columns are found by their headings, in any order and case. Other columns are ignored.
pub fn read_rows<Row: csv.Csv + Owned>(text: Str) -> List<Row> {
  refuse_split_cells(text)
  needed = csv.column_names<Row>()
  sheet = number_extra_headings(text, needed)
  var reader = csv.named_reader(sheet, ','), rows = List<Row>()
  reader.rename_columns(column_name)

  // Without this, an empty file, or a lone row with no headings, would pass for an empty table.
  for name in needed {
    if not reader.names.has(name) { fail MissingColumn { name } }
  }

  while reader.next() {
    if reader.row.all(cell => cell.is_blank()) { continue }
    rows.push(reader.decode<Row>(csv.RecordOptions { trim_cells: true }))
  }

  rows
}

// Two stray quotes make one cell of all the rows between them, even in a column that's ignored.
fn refuse_split_cells(text: Str) {
  var reader = csv.reader(text, ',')
  while reader.next() {
    if reader.row.any(cell => cell.has('\n') or cell.has('\r')) {
      fail SplitCell { line: reader.line }
    }
  }
}

fn column_name(heading: Str) -> Text { heading.trim().lower_ascii() }

// The CSV reader refuses a repeated heading, even one that's never used. Numbering those makes them
// all differ, and leaves every row on its own line for a message about it.
fn number_extra_headings(text: Str, needed: [Text]) -> Text {
  var header = csv.reader(text, ','), changes = List<csv.Change>()
  if not header.next() { return text }
  for column, heading in header.row {
    if needed.has(column_name(heading)) { continue }
    changes.push(:set(header.row_number, column, "{column} {heading}"))
  }

  csv.with_changes(text, csv.Writer.for_programs(','), changes) catch csv.MissingRow(_) {
    panic("the headings were just read")
  }
}
