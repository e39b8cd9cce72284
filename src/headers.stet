// What counts as a manifest's header.
import csv
import ./spellings { is_unseen, key_of }

pub const separators: [csv.Separator; 4] = [',', ';', '\t', '|']
const max_columns = 1_000

pub type Column = sample_id | group

// Returns a reader that refuses a row with more cells than a header may have.
pub fn limited_reader(text: Str, separator: csv.Separator) -> csv.Reader {
  var reader = csv.reader(text, separator)
  reader.max_cells = max_columns
  reader
}

// A cell heads a column if this gives the column's name.
pub fn as_heading(cell: Str) -> Text { key_of(cell).replace(" ", "_") }

// When two manifests are joined, the second may have its columns in another order.
pub fn is_a_header(cells: [Text]) -> Bool {
  Column.all.all(column => cells.any(cell => is_heading_of(cell, column)))
}

// Whether the first row would be a header under any of the separators.
pub fn starts_with_any_header(text: Str) -> Bool {
  separators.any(separator => {
    var reader = limited_reader(text, separator)
    (reader.next() catch _ { false }) and is_a_header(reader.row)
  })
}

// A long note is ruled out first, since its key could take more memory than a request has.
fn is_heading_of(cell: Str, column: Column) -> Bool {
  var seen = 0
  for c in cell.chars {
    if not is_unseen(c) { seen += 1 }
    if seen > column.name.size { return false }
  }

  cell.size >= column.name.size and as_heading(cell) == column.name
}
