// Reads the CSV files that the guide keeps in a spreadsheet.
import csv

// Columns are found by their headings, in any order and case. Other columns are ignored.
pub fn read_rows<Row: csv.Csv + Owned>(text: Str) -> List<Row> {
  var reader = csv.named_reader(text, ','), rows = List<Row>()
  reader.rename_columns(name => name.trim().lower_ascii())
  while reader.next() {
    if reader.row.all(cell => cell.is_blank()) { continue }
    rows.push(reader.decode<Row>(csv.RecordOptions { trim_cells: true }))
  }

  rows
}
