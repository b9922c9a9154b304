// Reads the CSV files that the guide keeps in a spreadsheet.
import csv

pub data MissingColumn { name: Text }

MissingColumn is Shown {
  fn text(self) -> Text { "the first line has no column named {@name}" }
}

// Columns are found by their headings, in any order and case. Other columns are ignored.
pub fn read_rows<Row: csv.Csv + Owned>(text: Str) -> List<Row> {
  var reader = csv.named_reader(text, ','), rows = List<Row>()
  reader.rename_columns(name => name.trim().lower_ascii())

  // Without this, an empty file, or a lone row with no headings, would pass for an empty table.
  for name in csv.column_names<Row>() {
    if not reader.names.has(name) { fail MissingColumn { name } }
  }

  while reader.next() {
    if reader.row.all(cell => cell.is_blank()) { continue }
    rows.push(reader.decode<Row>(csv.RecordOptions { trim_cells: true }))
  }

  rows
}
